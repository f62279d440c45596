// Confirming and canceling shifts, which only an organizer may do.
import calls { Seen }
import time
import server/backend { Staff, Tx }
import ../share/terms { Shift, Terms }
import ../share/wording
import ./access { OfferRow }
import ./account
import ./days { Day }
import ./fair
import ./jobs
import ./letters
import ./news
import ./plan
import ./state { State }
import ./volunteer_day

// A shift that the app or an organizer proposes, with the terms that it was cut from.
pub data Proposal { offer_id: Text, terms: Terms, shift: Shift }

// If any of the proposals can't be confirmed, none of them is.
export mutation confirm(
  organizer: Staff,
  edit db: State,
  edit tx: Tx,
  date: time.Date,
  seen: Seen<List<Proposal>>,
) {
  claim if succeeds { db.is_planned_from(old db) and db.is_safe_after(old db) }

  plan.save_draft(edit db, organizer, days.as_of(db, date, tx.now))
  for proposal in seen.value { confirm_one(organizer, edit db, edit tx, proposal) }
}

// Confirms a shift that the organizer has chosen by hand.
export mutation assign(
  organizer: Staff,
  edit db: State,
  edit tx: Tx,
  offer_id: Text,
  seen: Seen<Terms>,
  shift: Shift,
) {
  claim if succeeds { db.is_planned_from(old db) and db.is_safe_after(old db) }

  date = access.any_offer(db, organizer, offer_id).offer.date
  plan.save_draft(edit db, organizer, days.as_of(db, date, tx.now))
  confirm_one(organizer, edit db, edit tx, Proposal { offer_id, terms: seen.value, shift })
}

pub fn confirm_one(organizer: Staff, edit db: State, edit tx: Tx, proposal: Proposal) {
  claim if succeeds { db.offers.differs_only_at(old db.offers, proposal.offer_id) }
  claim if succeeds { db.is_planned_from(old db) and db.is_safe_after(old db) }
  claim if succeeds { db.offer(proposal.offer_id)?.is_withdrawn == false }

  row = offer_as_seen(db, organizer, proposal.offer_id, proposal.terms)
  (name, shift) = (account.name_of(db, row.volunteer_id), copy proposal.shift)
  if volunteer_day.find(db, organizer, row).is_working_during(shift.span) {
    fail calls.invalid("{name} already has a shift then.")
  }

  confirmed = row.offer.confirmed_for(shift) else fail calls.invalid(
    "That goes beyond what {name} offered. Only they can extend their offer."
  )

  check_needed(db, days.as_of(db, row.offer.date, tx.now), shift)
  prove db.has_places_for(row.id, confirmed)
  prove if db.is_valid() { db.is_set_up_for(confirmed) }
  prove if db.is_valid() { db.keeps_apart(row.id, row.volunteer_id, confirmed) }
  row.save(edit db, confirmed)
  letters.tell(edit tx, row.volunteer_id, news.confirmed(db, row.offer.date, shift))
}

// Returns an offer, unless it has been withdrawn or changed since the organizer's screen showed it.
pub fn offer_as_seen(db: State, organizer: Staff, id: Str, seen_terms: Terms) -> OfferRow {
  row = access.any_offer(db, organizer, id)
  name = account.name_of(db, row.volunteer_id)
  if row.offer.is_withdrawn {
    fail calls.invalid("{name}'s offer has been withdrawn, so nothing was saved.")
  }

  if row.offer.terms != seen_terms {
    fail calls.invalid("{name} has just changed their offer. Have another look, and try again.")
  }

  row
}

pub fn check_needed(db: State, day: Day, shift: Shift) {
  claim if succeeds {
    db.jobs.row(shift.job_id) is not none and day.has_place_for(shift)
  }

  job = jobs.find(db, shift.job_id)
  if shift.span.from < day.first_open_hour {
    fail calls.invalid("Some of those hours are already over.")
  }

  if not day.has_place_for(shift) {
    fail calls.invalid("{job.name} doesn't need anyone else for all of {wording.span(shift.span)}.")
  }
}

// The offer stands, so the canceled hours may be proposed again. Those that have been worked still
// count toward it.
export mutation cancel(
  organizer: Staff,
  edit db: State,
  edit tx: Tx,
  offer_id: Text,
  shift: Shift,
) {
  claim if succeeds { db.is_planned_from(old db) and db.is_safe_after(old db) }
  claim if succeeds { db.keeps_worked_hours(old db, old tx.now) }

  row = offer_with_shift(db, organizer, offer_id, shift)
  canceled = shift.left_at(fair.first_open_hour(db, row.offer.date, tx.now))
    else fail calls.invalid("That shift is over, so it can't be canceled.")
  row.save(edit db, row.offer.cut_short(shift, canceled.span.from))
  letters.tell(edit tx, row.volunteer_id, news.shift_dropped(db, row.offer.date, canceled))
}

// For someone who didn't come. The shift leaves the roster, and no longer counts toward the offer.
export mutation remove_missed(
  organizer: Staff,
  edit db: State,
  edit tx: Tx,
  offer_id: Text,
  shift: Shift,
) {
  claim if succeeds { db.is_planned_from(old db) and db.is_safe_after(old db) }

  row = offer_with_shift(db, organizer, offer_id, shift)
  if shift.span.to > fair.first_open_hour(db, row.offer.date, tx.now) {
    fail calls.invalid("That shift isn't over yet.")
  }

  row.save(edit db, row.offer.cut_short(shift, shift.span.from))
  letters.tell(edit tx, row.volunteer_id, news.shift_dropped(db, row.offer.date, shift))
}

fn offer_with_shift(db: State, organizer: Staff, offer_id: Str, shift: Shift) -> OfferRow {
  row = access.any_offer(db, organizer, offer_id)
  if not row.offer.shifts.has(shift) {
    fail calls.invalid("That shift has already been changed or canceled.")
  }

  row
}
