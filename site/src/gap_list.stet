// The gaps that are left once every proposal is counted, and who could close each.
import calls
import widgets/toasts
import ../../share/booth { Job }
import ../../share/terms { Shift }
import ../../share/wording
import ../../src/gaps { Gap }
import ../../src/moves { Move }
import ../../src/plan { DayPlan, PlannedOffer }
import ../../src/requests { Ask }
import ./parts { Alarm, JobBadge }

pub view GapList(day_plan: DayPlan) {
  <section class="stack">
    <hgroup>
      <h2>"Gaps to close"</h2>
      <p>
        if day_plan.gaps.any(gap => not gap.moves.is_empty()) {
          "A move takes effect at once, since the hours stay the same. Others"
        } else {
          "These people"
        }
        " could help by working a little longer. They decide, and a yes confirms the hours."
      </p>
    </hgroup>
    <div class="gaps">
      for gap in day_plan.gaps key "{gap.job_id} {gap.span.from}" {
        job = day_plan.jobs.first_where(it => it.id == gap.job_id) else continue
        <GapCard gap={gap} job={job} day_plan={day_plan}/>
      }
    </div>
  </section>
}

view GapCard(gap: Gap, job: Job, day_plan: DayPlan) {
  <div class="card gap">
    <div class="row">
      <JobBadge job={job}/>
      <h3>{wording.span(gap.span)}</h3>
      <span class="danger end">"{gap.people} short"</span>
    </div>
    if gap.people_below_minimum > 0 {
      <p class="below-minimum danger"><Alarm/>" {wording.cant_run(gap.people_below_minimum)}"</p>
    }
    <ul class="list">
      for move in gap.moves key move.offer_id {
        offer = day_plan.offers.first_where(it => it.id == move.offer_id) else continue
        old_job = day_plan.jobs.first_where(it => it.id == move.from_job_id) else continue
        <MoveRow move={move} name={offer.name} old_job={old_job} job={job}/>
      }
      for suggestion in gap.suggestions key suggestion.volunteer_id {
        offer = day_plan.offers.first_where(it => it.id == suggestion.offer_id) else continue
        <SuggestionRow offer={offer} extra={suggestion.extra} job={job}/>
      }
      if gap.moves.is_empty() and gap.suggestions.is_empty() {
        <li class="muted">"There's nobody else to ask. A new offer could fill it."</li>
      }
    </ul>
  </div>
}

view MoveRow(move: Move, name: Text, old_job: Job, job: Job) {
  live decision = calls.deciding_on(move)
  live when = wording.span(move.to.span)

  <li class="move">
    <div>
      <p><b>{name}</b>" could move from {old_job.name}"</p>
      <small>{@when}</small>
    </div>
    <button
      class="small"
      aria-label="Move {name}: {job.name}, {@when}"
      on.click={
        await Server.moves.make(@decision.seen)
        toasts.show("{name} has been moved to {job.name}.", kind: :success)
      }
    >
      "Move"
    </button>
  </li>
}

view SuggestionRow(offer: PlannedOffer, extra: Shift, job: Job) {
  live planned = offer.confirmed + offer.proposed
  live decision = calls.deciding_on(Ask {
    offer_id: offer.id,
    terms: offer.terms,
    proposed: offer.proposed,
    extra,
  })

  live verb = if offer.proposed.is_empty() { "Ask" } else { "Confirm and ask" }

  <li>
    <div>
      <p><b>{offer.name}</b>" could {wording.extension(@planned, extra.span)}"</p>
      <small>"{wording.hour_count(offer.hours_that_day + extra.span.length())} in all"</small>
    </div>
    <button
      class="small"
      aria-label="{@verb} {offer.name}: {job.name}, {wording.span(extra.span)}"
      on.click={
        await Server.requests.ask(@decision.seen)
        toasts.show("{offer.name} has been asked.", kind: :success)
      }
    >
      {@verb}
    </button>
  </li>
}

pub view OpenRequests(day_plan: DayPlan) {
  <section class="stack">
    <h2>"Waiting for an answer"</h2>
    <ul class="list waiting">
      for offer in day_plan.offers {
        extra = offer.request else continue
        job = day_plan.jobs.first_where(it => it.id == extra.job_id) else continue
        <li>
          <JobBadge job={job}/>
          <p><b>{offer.name}</b>" was asked to {wording.extension(offer.confirmed, extra.span)}"</p>
          <button
            class="ghost small"
            aria-label="Take back the request to {offer.name}"
            on.click={await Server.requests.take_back(offer.id, extra)}
          >
            "Take back"
          </button>
        </li>
      }
    </ul>
  </section>
}
