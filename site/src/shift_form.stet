// Where an organizer chooses someone's shift by hand. The plan changes whenever anyone else does
// something, so the boxes only start from it, and don't follow it.
import calls
import ../../share/booth { Job }
import ../../share/terms { Terms, total_hours }
import ../../src/plan { PlannedOffer }
import ../../src/shifts
import ./parts { HourSelect, JobSelect }

// This has the whole job, so that its box can still name one that has been removed.
data Boxes { job: Job, from: Int, to: Int }

// Returns none if they've ruled out every job.
fn suggest(all_jobs: [Job], offer: PlannedOffer) -> Boxes? {
  proposal = offer.proposed.first()
  span = proposal?.span else offer.terms.window
  job = all_jobs.first_where(it => it.id == proposal?.job_id)
    else try all_jobs.first_where(it => not offer.terms.ruled_out.has(it.id))
  Boxes { job, from: span.from, to: span.to }
}

pub view ShiftForm(all_jobs: [Job], offer: PlannedOffer) {
  live has_hours_left =
    not offer.is_withdrawn and total_hours(offer.confirmed) < offer.terms.hours()
  live suggested = suggest(all_jobs, offer)
  live decision = calls.deciding_on(offer.terms)
  var boxes: Boxes? = none

  // This takes the suggestion once, when the form opens, and again after each confirm.
  task hold_boxes {
    run while @boxes is none and @has_hours_left and @suggested is not none

    @boxes = @suggested
  }

  if @has_hours_left and (if @boxes is none { @suggested } else { @boxes }) is some(held) {
    <form
      class="field-row"
      on.submit={
        await Server.shifts.assign(offer.id, @decision.seen, form) catch e {
          // The usual words would suggest that the boxes have changed.
          if e.code != "changed_elsewhere" { fail e }
          fail calls.invalid(
            "{offer.name} has changed their offer. Have another look, and try again."
          )
        }

        @boxes = none
      }
    >
      <ShiftFields all_jobs={all_jobs} terms={offer.terms} held={held} on.choose={@boxes = value}/>
      <button class="primary">"Confirm this shift"</button>
    </form>
  }
}

// Each box lists what it holds, even if that's no longer on offer. Otherwise the browser would
// choose something else for it.
view ShiftFields(all_jobs: [Job], terms: Terms, held: Boxes, on.choose: Boxes) {
  live choices = all_jobs.filter(job => job.id == held.job.id or not terms.ruled_out.has(job.id))
    + if all_jobs.any(job => job.id == held.job.id) { [] } else { [held.job] }

  <JobSelect
    choices={@choices}
    name="job_id"
    value={held.job.id}
    on.change={
      if @choices.first_where(it => it.id == value) is some(job) {
        on.choose(Boxes { ..held, job })
      }
    }
  />
  <HourSelect
    label="From"
    first={min(held.from, terms.window.from)}
    last={max(held.from, terms.window.to - 1)}
    name="span.from"
    value={held.from}
    on.change={on.choose(Boxes { ..held, from: value })}
  />
  <HourSelect
    label="Until"
    first={min(held.to, terms.window.from + 1)}
    last={max(held.to, terms.window.to)}
    name="span.to"
    value={held.to}
    on.change={on.choose(Boxes { ..held, to: value })}
  />
}
