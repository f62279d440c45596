// Cuts a day's confirmed shifts to its new hours, and says who loses what.
import calls
import time
import extra/text_order
import server/backend { Staff, Tx }
import ../share/hours { Span }
import ../share/terms { Shift }
import ../share/wording
import ./access
import ./account
import ./fair
import ./jobs
import ./letters
import ./state { State }

// One stretch that someone would lose, as the organizer's question lists it.
pub data Cut { volunteer_id: Text, name: Text, job_name: Text, lost: Shift }

// Returns the earliest first, and then by name. Hours that are over can't be cut, so it refuses
// those.
pub fn find(db: State, organizer: Staff, date: time.Date, open: Span, now: Moment) -> List<Cut> {
  var found = List<Cut>()
  for row in access.offers_on(db, organizer, date) {
    for lost in row.offer.shifts.flat_map(shift => shift.around(open)) {
      found.push(Cut {
        volunteer_id: row.volunteer_id,
        name: account.name_of(db, row.volunteer_id),
        job_name: jobs.find(db, lost.job_id).name,
        lost,
      })
    }
  }

  found.sort_by(cut => (cut.lost.span.from, text_order.sort_key(cut.name), copy cut.volunteer_id))
  first_open_hour = fair.first_open_hour(db, date, now)
  for cut in found {
    worked = cut.lost.before(first_open_hour) else continue
    fail calls.invalid(
      "{cut.name} was down for {cut.job_name} from {wording.span(worked.span)}, and hours that are over can't be cut."
    )
  }

  found
}

pub fn trim_shifts(organizer: Staff, edit db: State, date: time.Date, open: Span) {
  for row in access.offers_on(db, organizer, date) {
    if not row.offer.shifts.all(shift => open.contains(shift.span)) {
      row.save(edit db, row.offer.trimmed_to(open))
    }
  }
}

// Each person gets one letter, however many stretches or offers they lose hours from.
pub fn tell_volunteers(edit tx: Tx, date: time.Date, open: Span, made: [Cut]) {
  var stretches = Map<Text, List<Text>>()  // by volunteer
  for cut in made {
    stretches.get_or_insert(cut.volunteer_id, [])
      .push("{cut.job_name} from {wording.span(cut.lost.span)}")
  }

  news = "The booth's hours on {wording.day(date)} are now {wording.span(open)}."
  for volunteer_id, lost in stretches {
    letters.tell(edit tx, volunteer_id, "{news} You're no longer down for {lost.join(" or ")}.")
  }
}
