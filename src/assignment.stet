// One offer as the planner sees it: what was offered, and what has been made of that so far.
import ../share/hours { Span }
import ../share/terms { Shift, Terms, total_hours }

pub data Assignment {
  offer_id: Text,
  terms: Terms,
  confirmed: List<Shift> = [],
  proposed: List<Shift> = [],

  // When they're confirmed from their other offers. A withdrawn one keeps the hours that were
  // worked, and those come round again if the fair's time zone is corrected.
  busy: List<Span> = [],
}

pub fn Assignment.shifts(self) -> List<Shift> { @confirmed + @proposed }

pub fn Assignment.spare_hours(self) -> Int {
  @terms.hours() - total_hours(@confirmed) - total_hours(@proposed)
}

pub fn Assignment.is_busy_during(self, span: Span) -> Bool {
  @busy.any(other => other.overlaps(span))
}

// Whether the volunteer is free for these hours, and could work them without another trip to the
// fair.
pub fn Assignment.could_add(self, span: Span) -> Bool {
  if @is_busy_during(span) { return false }
  if @confirmed.is_empty() and @proposed.is_empty() { return true }
  @any_shift(shift => shift.span.touches(span))
    and not @any_shift(shift => shift.span.overlaps(span))
}

fn Assignment.any_shift(self, matches: fn(Shift) -> Bool) -> Bool {
  @confirmed.any(shift => matches(shift)) or @proposed.any(shift => matches(shift))
}

// How many separate times someone has to come to the booth to work these shifts.
pub fn trips(shifts: [Shift]) -> Int {
  shifts.count(shift => not shifts.any(earlier => earlier.span.to == shift.span.from))
}
