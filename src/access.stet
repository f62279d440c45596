// Who may see which offers. Queries and mutations get them from here, and can't read them any other
// way. Only an organizer's request has a `Staff` to pass.
import calls
import time
import server/backend { Staff, User }
import server/private_rows { Private }
import ../share/terms { Shift }
import ./saved_offer { SavedOffer, Slot }
import ./state { State }

pub data OfferRow { id: Text, volunteer_id: Text, offer: SavedOffer }

pub fn OfferRow.save(self, edit db: State, changed: SavedOffer) {
  claim db.volunteer(@id) == @volunteer_id and identical(db.offer(@id), some(changed))
  claim db.offers.differs_only_at(old db.offers, @id)
  claim identical(db, State { ..old db, offers: db.offers })
  claim if (old db).has_places_for(@id, changed) { db.overfills_nothing(old db) }
  claim if (old db).is_valid() and (old db).could_hold(@id, @volunteer_id, changed) {
    db.is_valid()
  }

  db.offers.put(@id, Private(@volunteer_id, changed))
  proof state.crews_gain_only(@id, old db, db)
}

// Whether this is just what the table holds.
pub spec fn OfferRow.is_in(self, db: State) -> Bool {
  db.volunteer(@id) == @volunteer_id and identical(db.offer(@id), some(@offer))
}

// ## Members

// Returns none if the row is someone else's.
pub fn own<T>(user: User, stored: Private<T>) -> read T? {
  from stored
  claim if result is not none { stored.owner == user.id }

  stored.read(private_rows.read_as(user.id))
}

pub fn own_offer(db: State, user: User, id: Str) -> OfferRow {
  claim if succeeds {
    result.is_in(db) and result.id == id and result.volunteer_id == user.id
  }

  if db.offers.get(id) is some(stored) and own(user, stored) is some(offer) {
    return OfferRow { id, volunteer_id: user.id, offer }
  }

  fail calls.not_found(no_such_offer)
}

// Returns the oldest first.
pub fn own_offers(db: State, user: User) -> List<OfferRow> {
  claim if succeeds {
    every row in result { row.is_in(db) and row.volunteer_id == user.id }
  }

  claim if succeeds {
    every id: Text {
      if db.volunteer(id) == user.id {
        any row in result { row.id == id }
      }
    }
  }

  db.offers.all_with_key(it => it.volunteer, user.id).keys().map(id => own_offer(db, user, id))
}

// Any member may know which hours are covered, but not by whom.
pub fn confirmed_shifts(db: State, date: time.Date) -> List<Shift> {
  claim every id: Text {
    if db.offer(id) is some(offer) and offer.date == date {
      every shift in offer.shifts { result.has(shift) }
    }
  }

  claim every slot: Slot {
    if slot.date == date {
      result.count(shift => shift.fills(slot.job_id, slot.hour)) == db.crew(slot).size
    }
  }

  ids = ids_on(db, date)
  var shifts = List<Shift>()
  for done, id in ids {
    invariant every earlier in ids[..done] {
      db.offer(earlier) is some(theirs) and every shift in theirs.shifts { shifts.has(shift) }
    }

    invariant every slot: Slot {
      if slot.date == date {
        shifts.count(shift => shift.fills(slot.job_id, slot.hour))
          == ids[..done].count(it => db.fills(it, slot))
      }
    }

    stored = db.offers.get(id) else never
    offer = stored.read(private_rows.read_as(stored.owner)) else never
    proof terms.apart_shifts_fill_once(offer.shifts)
    shifts.extend(offer.shifts)
  }

  prove every slot: Slot {
    if slot.date == date { db.crew(slot).size == ids.count(it => db.fills(it, slot)) }
  } by {
    state.crew_is_no_larger(db, slot, ids.filter(it => db.fills(it, slot)))
    pigeonhole(ids.filter(it => db.fills(it, slot)), it => it, db.crew(slot))
  }

  shifts
}

// ## Organizers

pub fn for_organizer(_: Staff, stored: Private<SavedOffer>) -> SavedOffer {
  stored.read(private_rows.read_as(stored.owner)) else never
}

pub fn any_offer(db: State, organizer: Staff, id: Str) -> OfferRow {
  claim if succeeds { result.is_in(db) and result.id == id }

  stored = db.offers.get(id) else fail calls.not_found(no_such_offer)
  OfferRow { id, volunteer_id: stored.owner, offer: for_organizer(organizer, stored) }
}

// Returns the oldest first.
pub fn offers_on(db: State, organizer: Staff, date: time.Date) -> List<OfferRow> {
  claim if succeeds {
    result.all_distinct(row => row.id)
      and every row in result { row.is_in(db) and row.offer.date == date }
  }

  claim if succeeds {
    every id: Text {
      if db.offer(id)?.date == date {
        any row in result { row.id == id }
      }
    }
  }

  ids_on(db, date).map(id => any_offer(db, organizer, id))
}

pub fn offers_by(db: State, organizer: Staff, volunteer_id: Str) -> List<OfferRow> {
  claim if succeeds {
    every row in result { row.is_in(db) }
  }

  claim if succeeds {
    every id: Text {
      if db.volunteer(id) == volunteer_id {
        any row in result { row.id == id }
      }
    }
  }

  claim if succeeds {
    every i in 0..result.size {
      every j in 0..i { result[i].id != result[j].id }
    }
  }

  db.offers
    .all_with_key(it => it.volunteer, volunteer_id)
    .keys()
    .map(id => any_offer(db, organizer, id))
}

fn ids_on(db: State, date: time.Date) -> List<Text> {
  claim every id: Text {
    result.has(id) == (db.offer(id) is some(offer) and offer.date == date)
  }

  claim result.all_distinct(id => id)

  db.offers.all_with_key(it => it.date, date).keys()
}

const no_such_offer = "That offer is no longer there."
