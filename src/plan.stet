// One day's plan, as an organizer sees it. Proposals are worked out afresh each time it's read.
import time
import server/backend { Now, Staff }
import ../share/booth { Job }
import ../share/headcounts
import ../share/terms { Shift, Terms }
import ./access { OfferRow }
import ./account
import ./days { Day }
import ./fair
import ./gaps { Gap }
import ./jobs
import ./moves
import ./planner
import ./state { SavedDraft, State }
import ./volunteer_day { VolunteerDay }

pub data PlannedOffer {
  key id: Text,
  name: Text,
  terms: Terms,
  confirmed: List<Shift>,
  proposed: List<Shift>,
  hours_that_day: Int,  // The volunteer's, both confirmed and proposed.
  request: Shift?,
  is_withdrawn: Bool,
}

pub data DayPlan { day: Day, jobs: List<Job>, offers: List<PlannedOffer>, gaps: List<Gap> }

// With no date, this is for the next day that isn't over, or else the last. It's none if there are
// no days.
export query for_day(organizer: Staff, db: State, now: Now, chosen: time.Date?) -> DayPlan? {
  dates = db.days.all().keys()
  next = dates.first_where(it => fair.first_open_hour(db, it, now) < 24)
  date = chosen else next else try dates.last()
  plan_day(db, organizer, days.as_of(db, date, now))
}

fn plan_day(db: State, organizer: Staff, day: Day) -> DayPlan {
  their_days = volunteer_day.all_on(db, organizer, day.date)
  draft = propose(db, day, their_days)
  DayPlan {
    day,
    jobs: jobs.all(db),
    offers: their_days.map(it => planned_offer(db, day, it, draft)),
    gaps: gaps_left(db, day, their_days, draft),
  }
}

fn propose(db: State, day: Day, their_days: [VolunteerDay]) -> SavedDraft {
  earlier = db.drafts.get(day.date) else SavedDraft {}
  standing = their_days.filter_map(it => {
    if it.row.offer.is_withdrawn { none } else { it.assignment(earlier.proposed_under(it.row.id)) }
  })

  planned = planner.propose(day.open_places, day.places_below_minimum, standing)
  SavedDraft { proposed: Map.of(planned, it => (copy it.offer_id, copy it.proposed)) }
}

fn planned_offer(db: State, day: Day, their_day: VolunteerDay, draft: SavedDraft) -> PlannedOffer {
  OfferRow { id, volunteer_id, offer } = their_day.row
  PlannedOffer {
    id,
    name: account.name_of(db, volunteer_id),
    terms: offer.terms,
    confirmed: offer.shifts.sorted_by(shift => shift.span.from),
    proposed: draft.proposed_under(id),
    hours_that_day: their_day.planned_hours(draft),
    request: their_day.open_request(day),
    is_withdrawn: offer.is_withdrawn,
  }
}

// What would still be missing if every proposal were confirmed, and who could help with it.
fn gaps_left(db: State, day: Day, their_days: [VolunteerDay], draft: SavedDraft) -> List<Gap> {
  proposed = their_days.flat_map(it => draft.proposed_under(it.row.id))
  rows = their_days.map(it => copy it.row)
  working = headcounts.count(rows.flat_map(row => copy row.offer.shifts))
  gaps.find(
    day.open_places.left_after(proposed),
    day.places_below_minimum.left_after(proposed),
    their_days.filter_map(it => it.candidate_for_gaps(day, draft.proposed_under(it.row.id))),
    gap => moves.suggest(db, day, rows, working, gap),
  )
}

// The planner starts from what this saves, so that confirming one proposal doesn't shuffle the
// rest.
pub fn save_draft(edit db: State, organizer: Staff, day: Day) {
  claim identical(db, State { ..old db, drafts: db.drafts })

  db.drafts.put(day.date, propose(db, day, volunteer_day.all_on(db, organizer, day.date)))
}
