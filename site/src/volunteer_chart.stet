// Each of a day's offers, drawn as a band with the shifts that are cut from it.
import calls
import markup
import ../../share/hours { Span }
import ../../share/terms { Shift, total_hours }
import ../../share/wording
import ../../src/plan { DayPlan, PlannedOffer }
import ../../src/shifts { Proposal }
import ./offer_dialog { OfferDialog }
import ./timeline { Timeline }

pub fn proposals_of(offer: PlannedOffer) -> List<Proposal> {
  offer.proposed.map(shift => Proposal { offer_id: offer.id, terms: offer.terms, shift })
}

pub view VolunteerChart(day_plan: DayPlan) {
  <section class="stack">
    <hgroup>
      <h2>"Volunteers"</h2>
      <p>
        "The pale band is when they're free. Dashed shifts are proposed, and solid ones are confirmed. Choose a name to make changes."
      </p>
    </hgroup>
    if day_plan.offers.is_empty() {
      <p class="empty">
        "Nobody has offered yet. Send the club this site's address, or invite them under People."
      </p>
    } else {
      <Timeline day={day_plan.day} class="volunteers">
        for offer in day_plan.offers.sorted_by(it => (it.terms.window.from, it.terms.window.to)) {
          <OfferLane day_plan={day_plan} offer={offer}/>
        }
      </Timeline>
    }
  </section>
}

view OfferLane(day_plan: DayPlan, offer: PlannedOffer) {
  live decision = calls.deciding_on(proposals_of(offer))
  var is_open = false

  if @is_open {
    <OfferDialog day_plan={day_plan} offer={offer} on.close={@is_open = false}/>
  }
  <div class="lane">
    <div class="who">
      <button class="link" on.click={@is_open = true}>{offer.name}</button>
      <small>
        "{total_hours(offer.confirmed + offer.proposed)} of {wording.hour_count(offer.terms.hours())}"
        if not offer.terms.note.is_blank() { " · “{offer.terms.note}”" }
      </small>
    </div>
    <div class="track">
      <Bar
        day_plan={day_plan}
        span={offer.terms.window}
        class="offered"
        summary={wording.offer(offer.terms, day_plan.jobs)}
      />
      for shift in offer.confirmed + offer.proposed key shift.span.from {
        <ShiftBar day_plan={day_plan} shift={shift} is_confirmed={offer.confirmed.has(shift)}/>
      }
    </div>
    if not offer.proposed.is_empty() {
      <button
        class="small"
        aria-label="Confirm {offer.name}"
        on.click={await Server.shifts.confirm(day_plan.day.date, @decision.seen)}
      >
        "Confirm"
      </button>
    } else if offer.is_withdrawn {
      <span class="status warning">"Withdrawn"</span>
    } else if offer.confirmed.is_empty() {
      <span class="status">"Backup"</span>
    } else {
      <span class="status success">"Confirmed"</span>
    }
  </div>
}

view ShiftBar(day_plan: DayPlan, shift: Shift, is_confirmed: Bool) {
  job = day_plan.jobs.first_where(it => it.id == shift.job_id) else return

  <Bar
    day_plan={day_plan}
    span={shift.span}
    class="shift hue-{job.hue}"
    class.confirmed={is_confirmed}
    summary="{job.name}, {wording.span(shift.span)}"
  >
    {job.name}
  </Bar>
}

// An offer can reach past the day's ends, if the day was shortened after it was made.
view Bar(day_plan: DayPlan, span: Span, summary: Str, children: view(), ...div) {
  live open = day_plan.day.open

  if span.overlaps(@open) {
    <div
      role="img"
      aria-label={summary}
      data-tip={markup.attribute_text(summary)}
      style.grid-column="{max(span.from, @open.from) - @open.from + 1} / {min(span.to, @open.to) - @open.from + 1}"
      ...
    >
      children()
    </div>
  }
}
