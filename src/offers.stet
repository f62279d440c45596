// A member's own offers, and the shifts that have been confirmed from them.
import calls { Edit, Seen }
import time
import server/backend { Now, Staff, Tx, User }
import server/private_rows { Private }
import ../share/hours { Span }
import ../share/terms { Shift, Terms, still_to_come }
import ../share/wording
import ./access { OfferRow }
import ./account
import ./days
import ./fair
import ./jobs
import ./letters
import ./news
import ./saved_offer { SavedOffer }
import ./state { SavedDay, State }
import ./volunteer_day

pub data OwnOffer {
  key id: Text,
  date: time.Date,
  terms: Terms,
  shifts: List<Shift>,
  is_withdrawn: Bool,
}

fn shown(row: OfferRow) -> OwnOffer {
  SavedOffer { date, terms, shifts, is_withdrawn, .. } = row.offer
  OwnOffer {
    id: row.id,
    date,
    terms,
    shifts: shifts.sorted_by(shift => shift.span.from),
    is_withdrawn,
  }
}

// A withdrawn offer is only listed if some of it had been worked.
export query mine(user: User, db: State) -> List<OwnOffer> {
  access.own_offers(db, user)
    .filter(row => not row.offer.is_spent())
    .map(row => shown(row))
    .sorted_by(offer => (offer.date, offer.terms.window.from))
}

export mutation make(
  user: User,
  edit db: State,
  edit tx: Tx,
  date: time.Date,
  terms: Terms,
) -> Text {
  claim if succeeds { db.is_safe_after(old db) }
  claim if succeeds {
    (old db).offers.row(result) is none
      and db.volunteer(result) == user.id
      and db.offer(result) is some(made)
      and made.shifts.is_empty()
      and made.request is none
      and not made.is_withdrawn
      and (old db).is_open_for_new_hours(made, none)
  }

  claim if succeeds {
    every id: Text { id == result or is_kept_unless_spent(old db, db, user, id) }
  }

  id = tx.new_id()

  // allow(slow-guard): the guard goes through the offer's shifts, and a new one has none.
  offer = SavedOffer { date, terms: tidied(db, terms) }
  check_times(db, user, id, offer, tx.now)
  db.offers.insert(id, Private(user.id, offer))
  prove if (old db).is_valid() { db.is_valid() }
  spec with_offer = db
  forget_spent_offers(edit db, user)
  prove is_kept_unless_spent(with_offer, db, user, id)
  prove identical(db.offers.row(id), with_offer.offers.row(id))
  proof state.crews_gain_nobody(old db, db)
  id
}

// Removes all but the newest few.
fn forget_spent_offers(edit db: State, user: User) {
  claim identical(db, State { ..old db, offers: db.offers })
  claim if (old db).is_valid() { db.is_valid() }
  claim every id: Text { is_kept_unless_spent(old db, db, user, id) }

  spent = access.own_offers(db, user).filter(row => row.offer.is_spent())
  for index, row in spent {
    if spent.size - index > state.most_spent_offers { db.offers.remove(row.id) }
  }
}

spec fn is_kept_unless_spent(before: State, after: State, user: User, id: Str) -> Bool {
  identical(after.offers.row(id), before.offers.row(id))
    or (after.offers.row(id) is none
      and before.volunteer(id) == user.id
      and before.offer(id)?.is_spent() == true)
}

export mutation change(
  user: User,
  edit db: State,
  now: Now,
  id: Text,
  change: Edit<Terms>,
) -> Terms {
  claim if succeeds { db.is_safe_after(old db) }
  claim if succeeds {
    (old db).offer(id) is some(was)
      and db.offer(id) is some(changed)
      and db.is_open_for_new_hours(changed, was.terms.window)
  }

  row = access.own_offer(db, user, id)
  if row.offer.is_withdrawn {
    fail calls.invalid("That offer has been withdrawn. Make a new one instead.")
  }

  // A removed job has no box on the form, so it can't have been unticked.
  var typed = change.over(row.offer.terms)
  typed.ruled_out += row.offer.terms.ruled_out.filter(job_id => not db.jobs.has(job_id))
  terms = tidied(db, typed)
  if not terms.allows(row.offer.shifts) {
    fail calls.invalid(
      "Your confirmed shifts wouldn't fit in that. If you can't work them, withdraw this offer and make a new one."
    )
  }

  changed = SavedOffer { ..row.offer, terms }
  check_times(db, user, id, changed, now, had: row.offer.terms.window)
  row.save(edit db, changed)
  terms
}

// `seen` has the shifts, so that nobody gives one up without knowing that it was confirmed.
export mutation withdraw(user: User, edit db: State, edit tx: Tx, seen: Seen<OwnOffer>) {
  row = access.own_offer(db, user, seen.value.id)
  if row.offer.is_withdrawn { return }
  seen.check_unchanged(shown(row))
  _ = withdraw_row(edit db, edit tx, row)
}

// For someone who has told an organizer that they can't come.
export mutation withdraw_for(organizer: Staff, edit db: State, edit tx: Tx, seen: Seen<OwnOffer>) {
  row = access.any_offer(db, organizer, seen.value.id)
  if row.offer.is_withdrawn { return }
  seen.check_unchanged(shown(row))
  other_shifts = volunteer_day.find(db, organizer, row).other_shifts()
  kept = still_to_come(other_shifts, fair.first_open_hour(db, row.offer.date, tx.now))
  lost = withdraw_row(edit db, edit tx, row)
  letters.tell(edit tx, row.volunteer_id, news.offer_withdrawn(db, row.offer, lost, kept))
}

// For someone who has left the club. Even an offer that's over has to go, since they could still be
// asked to stay on after it.
pub fn withdraw_all(organizer: Staff, edit db: State, edit tx: Tx, volunteer_id: Str) {
  claim if succeeds { db.is_planned_from(old db) and db.is_safe_after(old db) }
  claim if succeeds { db.has_no_standing_offer(volunteer_id) }

  rows = access.offers_by(db, organizer, volunteer_id)
  for done, row in rows {
    invariant every later in done..rows.size { rows[later].is_in(db) }
    invariant every earlier in 0..done { db.offer(rows[earlier].id)?.is_withdrawn == true }

    if not row.offer.is_withdrawn { _ = withdraw_row(edit db, edit tx, row) }
  }
}

// Returns the confirmed hours that are given up, and tells the organizers of them.
fn withdraw_row(edit db: State, edit tx: Tx, row: OfferRow) -> List<Shift> {
  claim db.offers.differs_only_at(old db.offers, row.id)
    and db.volunteer(row.id) == row.volunteer_id
  claim db.offer(row.id) is some(now) and now.is_withdrawn and now.is_planned_from(row.offer)
  claim identical(db, State { ..old db, offers: db.offers })
  claim if row.is_in(old db) { db.is_safe_after(old db) }
  claim if row.is_in(old db) { db.keeps_worked_hours(old db, old tx.now) }

  first_open_hour = fair.first_open_hour(db, row.offer.date, tx.now)
  row.save(edit db, row.offer.withdrawn(first_open_hour))
  lost = still_to_come(row.offer.shifts, first_open_hour)
  if not lost.is_empty() {
    name = account.name_of(db, row.volunteer_id)
    letters.tell_organizers(edit tx, news.volunteer_withdrew(db, name, row.offer.date, lost))
  }

  lost
}

// Drops the hours that the window has no room for, and any id that stands for no job.
fn tidied(db: State, terms: Terms) -> Terms {
  Terms { ..terms, most_hours: terms.hours(), ruled_out: jobs.current_ids(db, terms.ruled_out) }
}

// `had` has the hours that a changed offer had before.
fn check_times(db: State, user: User, id: Str, offer: SavedOffer, now: Moment, had: Span? = none) {
  claim if succeeds { db.is_open_for_new_hours(offer, had) }
  claim if succeeds {
    every other_id: Text {
      if other_id != id
          and db.volunteer(other_id) == user.id
          and db.offer(other_id) is some(other) {
        not offer.overlaps(other)
      }
    }
  }

  window = offer.terms.window
  check_gained_hours(days.find(db, offer.date), window, had)
  if window.to <= fair.first_open_hour(db, offer.date, now) {
    fail calls.invalid("Those hours are already over.")
  }

  for other in access.own_offers(db, user) {
    if other.id != id and other.offer.is_open_during(offer.date, window) {
      fail calls.invalid(
        "You've already offered {wording.span(other.offer.terms.window)} that day. Change that offer instead."
      )
    }
  }
}

// An offer may keep the hours that it `had`, even if the day has since been shortened.
fn check_gained_hours(day: SavedDay, window: Span, had: Span?) {
  claim succeeds
    == every hour in window.from..window.to { day.open.has(hour) or had?.has(hour) == true }

  offered = window.hours()
  prove every hour in window.from..window.to { offered[hour - window.from] == hour }
  days.check_open(day, offered.filter(hour => had?.has(hour) != true))
}
