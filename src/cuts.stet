// What a day's new hours would cut from its confirmed shifts.
import calls
import time
import extra/text_order
import server/backend { Staff }
import ../share/hours { Span }
import ../share/terms { Shift }
import ../share/wording
import ./access
import ./account
import ./fair
import ./jobs
import ./state { State }

// One stretch that someone would lose, as the organizer's question lists it.
pub data Cut { volunteer_id: Text, name: Text, job_name: Text, lost: Shift }

// Returns the earliest first, and then by name. Hours that are over can't be cut, so it refuses
// those.
pub fn find(db: State, organizer: Staff, date: time.Date, open: Span, now: Moment) -> List<Cut> {
  var found = List<Cut>()
  for row in access.offers_on(db, organizer, date) {
    for lost in row.offer.shifts.flat_map(shift => shift.around(open)) {
      found.push(Cut {
        volunteer_id: row.volunteer_id,
        name: account.name_of(db, row.volunteer_id),
        job_name: jobs.find(db, lost.job_id).name,
        lost,
      })
    }
  }

  found.sort_by(cut => (cut.lost.span.from, text_order.sort_key(cut.name), copy cut.volunteer_id))
  first_open_hour = fair.first_open_hour(db, date, now)
  for cut in found {
    worked = cut.lost.before(first_open_hour) else continue
    fail calls.invalid(
      "{cut.name} was down for {cut.job_name} from {wording.span(worked.span)}, and hours that are over can't be cut."
    )
  }

  found
}
