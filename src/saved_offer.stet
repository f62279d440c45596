// An offer as it's saved, with the shifts that have been confirmed from it.
import time
import ../share/hours { Span }
import ../share/terms { Shift, Terms, any_fills, any_has, are_within, reassigned, with_shift }

// The `where` is what keeps every shift within its offer. A row that breaks it can't be built.
// It goes through the shifts each time, which costs little since a day has room for only 24.
pub data SavedOffer {
  date: time.Date,
  terms: Terms,
  shifts: List<Shift> = [],
  request: Shift? = none,     // The extra hours that an organizer has asked for.
  declined: List<Span> = [],  // The extra hours that the volunteer has said no to.
  is_withdrawn: Bool = false,
} where terms.allows(shifts)

// One job, in one hour of one day.
pub data Slot { date: time.Date, job_id: Text, hour: Int } where 0 <= hour < 24

pub spec fn SavedOffer.fills(self, slot: Slot) -> Bool {
  @date == slot.date and any_fills(@shifts, slot.job_id, slot.hour)
}

// Whether it was withdrawn before any of it was worked, so that no screen shows it.
pub fn SavedOffer.is_spent(self) -> Bool { @is_withdrawn and @shifts.is_empty() }

// Whether this has every hour that `other` has, on the same day and at the same job.
pub fn SavedOffer.has_shifts_of(self, other: SavedOffer) -> Bool {
  // Most of the rules rest on this, so here it is again hour by hour.
  claim if result {
    every slot: Slot {
      if other.fills(slot) { @fills(slot) }
    }
  }

  other.shifts.all(shift => @date == other.date and @shifts.any(own => own.covers(shift)))
}

// Whether an organizer could have made this out of `was`: by changing its shifts or its request, or
// by withdrawing it.
pub spec fn SavedOffer.is_planned_from(self, was: SavedOffer) -> Bool {
  @date == was.date
    and identical(@terms, was.terms)
    and if @is_withdrawn { was.has_shifts_of(self) } else { not was.is_withdrawn }
}

// Whether someone who worked both would have two jobs at once.
pub fn SavedOffer.clashes_with(self, other: SavedOffer) -> Bool {
  @date == other.date
    and @shifts.any(shift => other.shifts.any(theirs => shift.span.overlaps(theirs.span)))
}

// Whether some hour is on offer in both.
pub fn SavedOffer.overlaps(self, other: SavedOffer) -> Bool {
  not (@is_withdrawn or other.is_withdrawn)
    and @date == other.date
    and @terms.window.overlaps(other.terms.window)
}

pub fn SavedOffer.is_working_during(self, date: time.Date, span: Span) -> Bool {
  @date == date and @shifts.any(shift => shift.span.overlaps(span))
}

// Whether any of these hours are still on offer.
pub fn SavedOffer.is_open_during(self, date: time.Date, span: Span) -> Bool {
  not @is_withdrawn and @date == date and @terms.window.overlaps(span)
}

pub fn SavedOffer.confirmed_for(self, shift: Shift) -> SavedOffer? {
  claim if result is some(now) { identical(now, SavedOffer { ..self, shifts: now.shifts }) }
  claim if result is some(now) { now.adds_only(self, shift) }

  shifts = with_shift(@shifts, shift)
  if @terms.allows(shifts) { SavedOffer { ..self, shifts } } else { none }
}

// Whether this has no job, reaches no hour and clashes with nothing that `was` and `added` don't.
pub spec fn SavedOffer.adds_only(self, was: SavedOffer, added: Shift) -> Bool {
  every slot: Slot {
    if @fills(slot) { was.fills(slot) or added.fills(slot.job_id, slot.hour) }
  }
    and every shift in @shifts { shift.job_id == added.job_id or was.shifts.has(shift) }
    and every span: Span {
      if are_within(was.shifts, span) and span.contains(added.span) { are_within(@shifts, span) }
    }
    and every other: SavedOffer {
      if @clashes_with(other) {
        was.clashes_with(other) or other.is_working_during(was.date, added.span)
      }
    }
}

// Gives some confirmed hours to another job, unless that job is ruled out.
pub fn SavedOffer.moved_to(self, shift: Shift) -> SavedOffer? {
  claim if result is some(now) { identical(now, SavedOffer { ..self, shifts: now.shifts }) }
  claim if result is some(now) { now.is_moved_from(self, shift) }
  claim if result is not none { not @terms.ruled_out.has(shift.job_id) }
  claim if result is some(now) and @shifts.any(own => own.span.contains(shift.span)) {
    now.stays_within(self, shift.job_id)
  }

  claim if result is some(now) { now.keeps_hours_of(self, shift.span.from) }

  shifts = reassigned(@shifts, shift)
  if @terms.allows(shifts) { SavedOffer { ..self, shifts } } else { none }
}

// Whether this has the hours of `to` at its job, and every other hour as `was` has it.
pub spec fn SavedOffer.is_moved_from(self, was: SavedOffer, to: Shift) -> Bool {
  every job_id: Text {
    every hour in 0..24 {
      any_fills(@shifts, job_id, hour)
        == if to.span.has(hour) { job_id == to.job_id } else { any_fills(was.shifts, job_id, hour) }
    }
  }
}

// Whether someone would work just the same hours under both, at whichever job.
pub spec fn SavedOffer.has_same_hours(self, was: SavedOffer) -> Bool {
  @date == was.date and every hour in 0..24 {
    @shifts.any(shift => shift.span.has(hour)) == was.shifts.any(shift => shift.span.has(hour))
  }
}

pub proof fn move_keeps_hours(was: SavedOffer, now: SavedOffer, to: Shift) {
  require now.date == was.date and now.is_moved_from(was, to)
  require was.shifts.any(shift => shift.span.contains(to.span))
  claim now.has_same_hours(was)

  prove every shift in was.shifts {
    every hour in shift.span.from..shift.span.to {
      any_fills(now.shifts, if to.span.has(hour) { to.job_id } else { shift.job_id }, hour)
    }
  }

  prove every shift in now.shifts {
    every hour in shift.span.from..shift.span.to {
      to.span.has(hour) or any_fills(was.shifts, shift.job_id, hour)
    }
  }
}

// Whether this reaches no hour and clashes with nothing that `was` doesn't, and has one new job at
// most.
pub spec fn SavedOffer.stays_within(self, was: SavedOffer, new_job_id: Str) -> Bool {
  every shift in @shifts {
    shift.job_id == new_job_id or was.shifts.any(own => own.job_id == shift.job_id)
  }
    and every span: Span {
      if are_within(was.shifts, span) { are_within(@shifts, span) }
    }
    and every other: SavedOffer {
      if @clashes_with(other) { was.clashes_with(other) }
    }
}

// The hours that have been worked stay on record, and the rest are given up.
pub fn SavedOffer.withdrawn(self, first_open_hour: Int) -> SavedOffer {
  claim result.is_withdrawn and @has_shifts_of(result)
  claim result.date == @date and identical(result.terms, @terms)
  claim every shift in result.shifts { shift.span.to <= first_open_hour }
  claim result.keeps_hours_of(self, first_open_hour)

  worked = @shifts.filter_map(shift => shift.before(first_open_hour))
  SavedOffer { date: @date, terms: @terms, shifts: worked, is_withdrawn: true }
}

// Takes a shift away from this hour on.
pub fn SavedOffer.cut_short(self, shift: Shift, hour: Int) -> SavedOffer {
  claim identical(result, SavedOffer { ..self, shifts: result.shifts })
  claim @has_shifts_of(result) and result.keeps_hours_of(self, hour)

  shifts = @shifts.filter_map(it => if it == shift { it.before(hour) } else { some(copy it) })
  SavedOffer { ..self, shifts }
}

// Takes away the confirmed hours that are outside these.
pub fn SavedOffer.trimmed_to(self, open: Span) -> SavedOffer {
  claim identical(result, SavedOffer { ..self, shifts: result.shifts })
  claim @has_shifts_of(result) and result.is_trimmed_from(self, open)

  SavedOffer { ..self, shifts: @shifts.filter_map(shift => shift.within(open)) }
}

// Whether this has just those of the confirmed hours of `was` that are within `open`.
pub spec fn SavedOffer.is_trimmed_from(self, was: SavedOffer, open: Span) -> Bool {
  are_within(@shifts, open)
    and every slot: Slot { @fills(slot) == (was.fills(slot) and open.has(slot.hour)) }
}

spec fn SavedOffer.keeps_hours_of(self, was: SavedOffer, until: Int) -> Bool {
  every slot: Slot {
    if was.fills(slot) and slot.hour < until { @fills(slot) }
  }
}

// A yes to the request extends the offer, and confirms the extra hours.
pub fn SavedOffer.accepted(self) -> SavedOffer {
  claim result.has_shifts_of(self) and result.terms.ruled_out == @terms.ruled_out
  claim result.date == @date and result.is_withdrawn == @is_withdrawn and result.request is none
  claim if @request is some(extra) { result.shifts == with_shift(@shifts, extra) }
  claim if @request is some(extra) { result.adds_only(self, extra) }
  claim if @request is some(extra) {
    result.terms.window == @terms.window.stretched_over(extra.span)
  }

  claim if @request is some(extra) {
    every hour in 0..24 {
      any_has(result.shifts, hour) == (any_has(@shifts, hour) or extra.span.has(hour))
    }
  }

  extra = @request else return self
  SavedOffer {
    ..self,
    terms: @terms.extended_for(@shifts, extra),
    shifts: with_shift(@shifts, extra),
    request: none,
  }
}

pub fn SavedOffer.turned_down(self) -> SavedOffer {
  extra = @request else return self
  SavedOffer { ..self, declined: @declined + [extra.span], request: none }
}
