// One offer, where an organizer can choose its shifts by hand, cancel them or withdraw it.
import calls
import widgets/dialog
import ../../share/terms { Shift }
import ../../share/wording
import ../../src/offers { OwnOffer }
import ../../src/plan { DayPlan, PlannedOffer }
import ../../src/shifts
import ./parts { JobBadge }
import ./shift_form { ShiftForm }

pub view OfferDialog(day_plan: DayPlan, offer: PlannedOffer, on.close) {
  live decision = calls.deciding_on(OwnOffer {
    id: offer.id,
    date: day_plan.day.date,
    terms: offer.terms,
    shifts: offer.confirmed,
    is_withdrawn: offer.is_withdrawn,
  })

  action withdraw() {
    skip if running

    detail = "Do this if they've told you that they can't come. Only they can offer again."
    if await dialog.confirm(
      "Withdraw {offer.name}'s offer?",
      detail: detail,
      accept: "Withdraw it",
      is_destructive: true,
    ) {
      await Server.offers.withdraw_for(@decision.seen)
    }
  }

  <dialog.Dialog aria-label="{offer.name}'s offer" on.close={on.close()}>
    <div class="stack">
      <hgroup><h2>{offer.name}</h2><p>{wording.offer(offer.terms, day_plan.jobs)}</p></hgroup>
      if not offer.terms.note.is_blank() { <p>"“{offer.terms.note}”"</p> }
      <ul class="list">
        for shift in offer.confirmed key shift.span.from {
          <ConfirmedShift day_plan={day_plan} offer={offer} shift={shift}/>
        }
      </ul>
      <ShiftForm all_jobs={day_plan.jobs} offer={offer}/>
      <div class="row">
        if not offer.is_withdrawn {
          <button class="ghost danger" on.click={withdraw()}>"Withdraw offer"</button>
        }
        <button class="end" autofocus on.click={on.close()}>"Done"</button>
      </div>
    </div>
  </dialog.Dialog>
}

view ConfirmedShift(day_plan: DayPlan, offer: PlannedOffer, shift: Shift) {
  live when = wording.span(shift.span)

  // It takes the shift that the question names, since the one that's drawn may change meanwhile.
  action remove_missed(missed: Shift, job_name: Text) {
    skip if running

    detail = if offer.is_withdrawn {
      "This can't be undone. Those hours leave the roster, and the offer stays withdrawn."
    } else {
      "This can't be undone. Those hours leave the roster, and go back on offer."
    }

    if await dialog.confirm(
      "{offer.name} didn't come to {job_name} from {wording.span(missed.span)}?",
      detail: detail,
      accept: "Remove the shift",
      is_destructive: true,
    ) {
      await Server.shifts.remove_missed(offer.id, missed)
    }
  }

  job = day_plan.jobs.first_where(it => it.id == shift.job_id) else return

  <li>
    <JobBadge job={job}/>
    <p>{@when}</p>
    if shift.span.to <= day_plan.day.first_open_hour {
      <button
        class="small"
        aria-label="Didn't come, {@when}"
        on.click={remove_missed(shift, job.name)}
      >
        "Didn't come"
      </button>
    } else {
      <button
        class="small"
        aria-label="Cancel shift, {@when}"
        on.click={await Server.shifts.cancel(offer.id, shift)}
      >
        "Cancel shift"
      </button>
    }
  </li>
}
