// Every confirmed shift, for the organizers to pin up at the booth.
import fields
import time
import server/backend { Staff }
import ../share/booth { Job }
import ../share/hours { Span }
import ../share/wording
import ./access
import ./account
import ./jobs
import ./state { State }

// `day` and `time` are the words that the roster shows and searches. It sorts by `date` and `span`.
pub data Entry {
  id: Text,
  date: time.Date,
  day: Text,
  span: Span,
  time: Text,
  job: Job,
  name: Text,
  hours: Int,
}

pub Entry is fields.Fields

export query list(organizer: Staff, db: State) -> List<Entry> {
  rows = db.days.all().keys().flat_map(date => access.offers_on(db, organizer, date))
  entries = rows.flat_map(row => row.offer.shifts.map(shift => Entry {
    id: "{row.id} {shift.span.from}",
    date: row.offer.date,
    day: wording.day(row.offer.date),
    span: shift.span,
    time: wording.span(shift.span),
    job: jobs.find(db, shift.job_id),
    name: account.name_of(db, row.volunteer_id),
    hours: shift.span.length(),
  }))

  entries.sorted_by(entry => (entry.date, entry.span.from, entry.span.to))
}
