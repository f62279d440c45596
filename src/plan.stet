// One day's plan, as an organizer sees it. Proposals are worked out afresh each time it's read.
import time
import server/backend { Now, Staff }
import ../share/booth { Job }
import ../share/headcounts
import ../share/terms { Shift, Terms, total_hours }
import ./access { OfferRow }
import ./account
import ./assignment { Assignment }
import ./days { Day }
import ./fair
import ./gaps { Candidate, Gap }
import ./jobs
import ./moves
import ./planner
import ./requests
import ./state { SavedDraft, State }

pub data PlannedOffer {
  key id: Text,
  name: Text,
  terms: Terms,
  confirmed: List<Shift>,
  proposed: List<Shift>,
  hours_that_day: Int,  // The volunteer's, both confirmed and proposed.
  request: Shift?,
  is_withdrawn: Bool,
}

pub data DayPlan { day: Day, jobs: List<Job>, offers: List<PlannedOffer>, gaps: List<Gap> }

// With no date, this is for the next day that isn't over, or else the last. It's none if there are
// no days.
export query for_day(organizer: Staff, db: State, now: Now, chosen: time.Date?) -> DayPlan? {
  dates = db.days.all().keys()
  next = dates.first_where(it => fair.first_open_hour(db, it, now) < 24)
  date = chosen else next else try dates.last()
  describe(db, organizer, days.describe(db, date, now))
}

fn describe(db: State, organizer: Staff, day: Day) -> DayPlan {
  (rows, planned) = (access.offers_on(db, organizer, day.date), assignments(db, organizer, day))
  var offers = List<PlannedOffer>(), candidates = List<Candidate>()
  for row in rows {
    if row.offer.is_spent() { continue }
    theirs = rows.filter(it => it.volunteer_id == row.volunteer_id)
    offer = PlannedOffer {
      id: row.id,
      name: account.name_of(db, row.volunteer_id),
      terms: row.offer.terms,
      confirmed: row.offer.shifts.sorted_by(shift => shift.span.from),
      proposed: proposed_for(row, planned),
      hours_that_day: theirs.sum(it => total_hours(it.offer.shifts + proposed_for(it, planned))),
      request: requests.open_request(row, rows, day),
      is_withdrawn: row.offer.is_withdrawn,
    }

    if offer.request is none and not offer.is_withdrawn {
      // Otherwise asking someone would only bring up their other offer, for the same hours.
      var candidate = requests.candidate(row, rows, offer.proposed)
      candidate.off_limits += theirs.filter_map(it => requests.open_request(it, theirs, day)?.span)
      candidates.push(candidate)
    }

    offers.push(offer)
  }

  proposed = planned.flat_map(it => copy it.proposed)
  (missing, vital) = (day.open_places.left_after(proposed), day.vital_places.left_after(proposed))
  working = headcounts.count(access.confirmed_shifts(db, day.date))
  var found = gaps.find(missing, vital, candidates)
  for edit gap in found {
    if gap.vital == 0 { continue }
    gap.moves = moves.suggest(db, day, rows, working, Shift { job_id: gap.job_id, span: gap.span })
  }

  DayPlan { day, jobs: jobs.all(db), offers, gaps: found }
}

fn proposed_for(row: OfferRow, planned: [Assignment]) -> List<Shift> {
  planned.first_where(it => it.offer_id == row.id)?.proposed else []
}

// The planner starts from what this saves, so that confirming one proposal doesn't shuffle the
// rest.
pub fn save_draft(edit db: State, organizer: Staff, day: Day) {
  claim identical(db, State { ..old db, drafts: db.drafts })

  proposed = Map.of(assignments(db, organizer, day), it => (copy it.offer_id, copy it.proposed))
  db.drafts.put(day.date, SavedDraft { proposed })
}

fn assignments(db: State, organizer: Staff, day: Day) -> List<Assignment> {
  draft = db.drafts.get(day.date) else SavedDraft {}
  rows = access.offers_on(db, organizer, day.date)
  standing = rows
    .filter(row => not row.offer.is_withdrawn)
    .map(row => requests.candidate(row, rows, draft.proposed.get(row.id) else []).offer)
  planner.propose(day.open_places, day.vital_places, standing)
}
