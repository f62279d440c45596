// One day's plan, as an organizer sees it. Proposals are worked out afresh each time it's read.
import time
import server/backend { Now, Staff }
import ../share/booth { Job }
import ../share/headcounts
import ../share/terms { Shift, Terms, total_hours }
import ./access { OfferRow }
import ./account
import ./assignment { Assignment }
import ./days { Day }
import ./fair
import ./gaps { Candidate, Gap }
import ./jobs
import ./moves
import ./planner
import ./state { SavedDraft, State }
import ./volunteer_day { VolunteerDay }

pub data PlannedOffer {
  key id: Text,
  name: Text,
  terms: Terms,
  confirmed: List<Shift>,
  proposed: List<Shift>,
  hours_that_day: Int,  // The volunteer's, both confirmed and proposed.
  request: Shift?,
  is_withdrawn: Bool,
}

pub data DayPlan { day: Day, jobs: List<Job>, offers: List<PlannedOffer>, gaps: List<Gap> }

// With no date, this is for the next day that isn't over, or else the last. It's none if there are
// no days.
export query for_day(organizer: Staff, db: State, now: Now, chosen: time.Date?) -> DayPlan? {
  dates = db.days.all().keys()
  next = dates.first_where(it => fair.first_open_hour(db, it, now) < 24)
  date = chosen else next else try dates.last()
  describe(db, organizer, days.describe(db, date, now))
}

fn describe(db: State, organizer: Staff, day: Day) -> DayPlan {
  rows = access.offers_on(db, organizer, day.date)
  draft = propose(db, day, rows)
  var offers = List<PlannedOffer>(), candidates = List<Candidate>()
  for row in rows {
    if row.offer.is_spent() { continue }
    their_day = VolunteerDay(row, rows)
    offer = PlannedOffer {
      id: row.id,
      name: account.name_of(db, row.volunteer_id),
      terms: row.offer.terms,
      confirmed: row.offer.shifts.sorted_by(shift => shift.span.from),
      proposed: draft.proposed_under(row.id),
      hours_that_day: their_day.planned_hours(draft),
      request: their_day.open_request(day),
      is_withdrawn: row.offer.is_withdrawn,
    }

    if their_day.candidate_for_gaps(day, offer.proposed) is some(candidate) {
      candidates.push(candidate)
    }

    offers.push(offer)
  }

  proposed = offers.flat_map(it => copy it.proposed)
  (missing, vital) = (day.open_places.left_after(proposed), day.vital_places.left_after(proposed))
  working = headcounts.count(access.confirmed_shifts(db, day.date))
  var found = gaps.find(missing, vital, candidates)
  for edit gap in found {
    if gap.vital == 0 { continue }
    gap.moves = moves.suggest(db, day, rows, working, Shift { job_id: gap.job_id, span: gap.span })
  }

  DayPlan { day, jobs: jobs.all(db), offers, gaps: found }
}

// The planner starts from what this saves, so that confirming one proposal doesn't shuffle the
// rest.
pub fn save_draft(edit db: State, organizer: Staff, day: Day) {
  claim identical(db, State { ..old db, drafts: db.drafts })

  db.drafts.put(day.date, propose(db, day, access.offers_on(db, organizer, day.date)))
}

// `rows` has the day's offers.
fn propose(db: State, day: Day, rows: [OfferRow]) -> SavedDraft {
  earlier = db.drafts.get(day.date) else SavedDraft {}
  standing = rows
    .filter(row => not row.offer.is_withdrawn)
    .map(row => VolunteerDay(row, rows).assignment(earlier.proposed_under(row.id)))
  planned = planner.propose(day.open_places, day.vital_places, standing)
  SavedDraft { proposed: Map.of(planned, it => (copy it.offer_id, copy it.proposed)) }
}
