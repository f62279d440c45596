// What claims can say about the saved offers. None of this is built, so no query can use it to read
// one.
part of state

pub spec fn State.offer(self, id: Str) -> SavedOffer? { opened(try @offers.row(id)) }

pub spec fn State.volunteer(self, id: Str) -> Text? { (try @offers.row(id)).owner }

pub spec fn State.has_no_standing_offer(self, volunteer_id: Str) -> Bool {
  every id: Text {
    if @volunteer(id) == volunteer_id { @offer(id)?.is_withdrawn == true }
  }
}

// How many hours someone is confirmed for that day, under any offer.
pub spec fn State.hours_of_work(self, volunteer_id: Str, date: time.Date) -> Int {
  range_list(0, 24).count(hour => @is_at_work(volunteer_id, date, hour))
}

pub spec fn State.is_at_work(self, volunteer_id: Str, date: time.Date, hour: Int) -> Bool {
  any id: Text {
    @volunteer(id) == volunteer_id
      and @offer(id) is some(offer)
      and offer.date == date
      and is_on_shift(offer, hour)
  }
}

// Whether these are the same offers as `before`, with only an organizer's changes.
pub spec fn State.is_planned_from(self, before: State) -> Bool {
  every id: Text {
    @volunteer(id) == before.volunteer(id) and match (before.offer(id), @offer(id)) {
      (some(was), some(now)) => now.is_planned_from(was)
      (was, now) => was is none and now is none
    }
  }
}

// Whether everyone still has each confirmed hour that's over, by the fair's clock.
pub spec fn State.keeps_worked_hours(self, before: State, now: Moment) -> Bool {
  every id: Text {
    every slot: Slot {
      if before.fills(id, slot) and slot.hour < fair.first_open_hour(before, slot.date, now) {
        @fills(id, slot)
      }
    }
  }
}

// Whether everyone has just the confirmed hours that they had, less those of that day that are
// outside `open`.
pub spec fn State.is_trimmed_from(self, before: State, date: time.Date, open: Span) -> Bool {
  every id: Text {
    every slot: Slot {
      @fills(id, slot)
        == (before.fills(id, slot) and (slot.date != date or open.from <= slot.hour < open.to))
    }
  }
}

// Whether each offer is worked in just the hours that it was, at whichever job.
pub spec fn State.has_same_hours(self, before: State) -> Bool {
  every id: Text {
    match (before.offer(id), @offer(id)) {
      (some(was), some(now)) => now.has_same_hours(was)
      (was, now) => was is none and now is none
    }
  }
}

// Whether a change from `before` has kept the rows valid, and has overfilled no job.
pub spec fn State.is_safe_after(self, before: State) -> Bool {
  @overfills_nothing(before) and if before.is_valid() { @is_valid() }
}

// What `State.invariants` add up to, said of all the rows at once.
pub spec fn State.is_valid(self) -> Bool {
  every id: Text {
    if @offer(id) is some(offer) and @volunteer(id) is some(volunteer_id) {
      @could_hold(id, volunteer_id, offer)
    }
  }
}

pub proof fn new_state_is_valid() { claim State {}.is_valid() }

// Whether this offer would agree with the rest of the rows, if it were saved under `id`.
pub spec fn State.could_hold(self, id: Str, volunteer_id: Str, offer: SavedOffer) -> Bool {
  @is_set_up_for(offer) and @keeps_apart(id, volunteer_id, offer)
}

pub spec fn State.is_set_up_for(self, offer: SavedOffer) -> Bool {
  @days.row(offer.date) is some(day) and every shift in offer.shifts {
    day.open.contains(shift.span) and @jobs.row(shift.job_id) is not none
  }
}

// Whether the booth is open in each hour that's on offer, apart from those that it already `had`.
pub spec fn State.is_open_for_new_hours(self, offer: SavedOffer, had: Span?) -> Bool {
  @days.row(offer.date) is some(day)
    and every hour in offer.terms.window.from..offer.terms.window.to {
      day.open.from <= hour < day.open.to or (had is some(was) and was.from <= hour < was.to)
    }
}

pub spec fn State.keeps_apart(self, id: Str, volunteer_id: Str, offer: SavedOffer) -> Bool {
  every other_id: Text {
    if other_id != id and @volunteer(other_id) == volunteer_id and @offer(other_id) is some(other) {
      not offer.clashes_with(other) and not offer.overlaps(other)
    }
  }
}

// What a volunteer must never find among their offers, in plain hours and without the helpers that
// the rules call.
pub proof fn valid_rows_do_no_harm(db: State, id: Text, other_id: Text, hour: Int) {
  require db.is_valid() and id != other_id and db.volunteer(id) == db.volunteer(other_id)
  claim if db.offer(id) is some(a) and db.offer(other_id) is some(b) and a.date == b.date {
    not (is_on_shift(a, hour) and is_on_shift(b, hour))
      and not (is_on_offer(a, hour) and is_on_offer(b, hour))
  }
}

spec fn is_on_shift(offer: SavedOffer, hour: Int) -> Bool {
  any shift in offer.shifts { shift.span.from <= hour < shift.span.to }
}

spec fn is_on_offer(offer: SavedOffer, hour: Int) -> Bool {
  not offer.is_withdrawn and offer.terms.window.from <= hour < offer.terms.window.to
}
