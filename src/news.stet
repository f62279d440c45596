// The words of every email about offers and shifts. letters.stet sends them.
import time
import ../share/hours { Span }
import ../share/terms { Shift }
import ../share/wording
import ./saved_offer { SavedOffer }
import ./state { State }

// ## To the volunteer

pub fn confirmed(db: State, date: time.Date, shift: Shift) -> Text {
  "You're confirmed for {with_day(db, date, shift)}. Thank you!"
}

pub fn asked_to_help(db: State, date: time.Date, extra: Shift) -> Text {
  "Could you help with {with_day(db, date, extra)}? Please sign in to say yes or no."
}

pub fn moved(db: State, date: time.Date, old_job_name: Str, to: Shift) -> Text {
  "You've been moved from {old_job_name} to {with_day(db, date, to)}. Your hours are the same."
}

// For a shift that was canceled, or that they didn't come to.
pub fn shift_dropped(db: State, date: time.Date, lost: Shift) -> Text {
  no_longer_down([with_day(db, date, lost)])
}

pub fn day_cut(db: State, date: time.Date, open: Span, lost: [Shift]) -> Text {
  "The booth's hours on {wording.day(date)} are now {wording.span(open)}."
    + " {no_longer_down(earliest_first(db, lost))}"
}

// `kept` has what they're still to work that day, under their other offers.
pub fn offer_withdrawn(db: State, offer: SavedOffer, lost: [Shift], kept: [Shift]) -> Text {
  when = "{wording.span(offer.terms.window)} on {wording.day(offer.date)}"
  var text = "An organizer has withdrawn your offer for {when}."
  if not lost.is_empty() { text += " {no_longer_down(earliest_first(db, lost))}" }
  if not kept.is_empty() {
    text += " You're still expected for {earliest_first(db, kept).join(" and ")}."
  }

  text
}

pub fn day_removed(date: time.Date) -> Text {
  "The booth won't open on {wording.day(date)} after all."
}

// ## To the organizers

pub fn volunteer_withdrew(db: State, name: Str, date: time.Date, lost: [Shift]) -> Text {
  "{name} has withdrawn from {lost.map(shift => with_day(db, date, shift)).join(" and ")}."
}

// ## The pieces

fn no_longer_down(lost: [Text]) -> Text { "You're no longer down for {lost.join(" or ")}." }

fn earliest_first(db: State, shifts: [Shift]) -> List<Text> {
  shifts.sorted_by(shift => shift.span.from).map(shift => job_and_hours(db, shift))
}

fn with_day(db: State, date: time.Date, shift: Shift) -> Text {
  "{job_and_hours(db, shift)} on {wording.day(date)}"
}

fn job_and_hours(db: State, shift: Shift) -> Text {
  job = db.jobs.get(shift.job_id) else panic("a job isn't removed while it has shifts")
  "{job.name} from {wording.span(shift.span)}"
}
