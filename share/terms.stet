// What a volunteer offers, and which shifts fit inside it.
import ./booth { Note }
import ./hours { Span, span_between }

pub type HourCount = Int where 1 <= it <= 24, "Choose from 1 to 24 hours."

// For example, any three hours between 8 and 2, but never at the grill. `ruled_out` has jobs' ids.
pub data Terms { window: Span, most_hours: HourCount, ruled_out: List<Text> = [], note: Note = "" }

pub data Shift { job_id: Text, span: Span }

// How many hours are on offer.
pub fn Terms.hours(self) -> Int { min(@most_hours, @window.length()) }

pub fn Terms.permits(self, shift: Shift) -> Bool {
  @window.contains(shift.span) and not @ruled_out.has(shift.job_id)
}

// Whether one person could work all of these shifts, and has offered to.
pub fn Terms.allows(self, shifts: [Shift]) -> Bool {
  shifts.all(shift => @permits(shift)) and total_hours(shifts) <= @most_hours and are_apart(shifts)
}

// What a volunteer must never find on their ticket, in plain hours and without the helpers above.
pub proof fn allowed_shifts_do_no_harm(offered: Terms, shifts: [Shift], hour: Int) {
  require offered.allows(shifts)
  claim every shift in shifts {
    if shift.span.from <= hour < shift.span.to { offered.window.from <= hour < offered.window.to }
  }

  claim every shift in shifts {
    every job_id in offered.ruled_out { shift.job_id != job_id }
  }

  claim shifts.sum(shift => shift.span.to - shift.span.from) <= offered.most_hours
  claim every i in 0..shifts.size {
    every j in 0..i {
      not (shifts[i].span.from <= hour < shifts[i].span.to
        and shifts[j].span.from <= hour < shifts[j].span.to)
    }
  }
}

// Returns the terms, loosened just enough for `extra` to be worked as well as `shifts`.
pub fn Terms.extended_for(self, shifts: [Shift], extra: Shift) -> Terms {
  claim result.ruled_out == @ruled_out

  Terms {
    ..self,
    window: @window.stretched_over(extra.span),
    most_hours: max(@hours(), total_hours(shifts) + extra.span.length()),
  }
}

pub fn Shift.covers(self, other: Shift) -> Bool {
  @job_id == other.job_id and @span.contains(other.span)
}

// Returns the part that's before this hour, if there is one.
pub fn Shift.before(self, hour: Int) -> Shift? {
  Shift { ..self, span: try span_between(@span.from, min(@span.to, hour)) }
}

// Returns the part from this hour on, if there is one.
pub fn Shift.left_at(self, hour: Int) -> Shift? {
  Shift { ..self, span: try span_between(max(@span.from, hour), @span.to) }
}

// Returns the part that's within the span, if there is one.
pub fn Shift.within(self, span: Span) -> Shift? { (try @left_at(span.from)).before(span.to) }

// Returns the parts that are before and after the span.
pub fn Shift.around(self, span: Span) -> List<Shift> {
  claim every job_id: Text {
    every hour in 0..24 {
      any_fills(result, job_id, hour) == (@fills(job_id, hour) and not span.has(hour))
    }
  }

  claim every part in result { @covers(part) }

  [@before(span.from), @left_at(span.to)].filter_map(part => part)
}

pub spec fn Shift.fills(self, job_id: Str, hour: Int) -> Bool {
  @job_id == job_id and @span.has(hour)
}

// Returns what's left of the shifts from this hour on.
pub fn still_to_come(shifts: [Shift], hour: Int) -> List<Shift> {
  shifts.filter_map(shift => shift.left_at(hour))
}

pub fn total_hours(shifts: [Shift]) -> Int { shifts.sum(shift => shift.span.length()) }

// How many of the day's hours are in any of the shifts.
pub fn hours_covered(shifts: [Shift]) -> Int {
  claim result == range_list(0, 24).count(hour => any_has(shifts, hour))

  var covered = 0
  for hour in 0..24 {
    if shifts.any(shift => shift.span.has(hour)) { covered += 1 }
  }

  covered
}

pub fn are_apart(shifts: [Shift]) -> Bool {
  claim result == every i in 0..shifts.size {
    every j in 0..i { not shifts[i].span.overlaps(shifts[j].span) }
  }

  for i, shift in shifts {
    if shifts[..i].any(earlier => shift.span.overlaps(earlier.span)) { return false }
  }

  true
}

pub proof fn apart_shifts_fill_once(shifts: [Shift]) {
  require are_apart(shifts)
  claim every job_id: Text {
    every hour in 0..24 { shifts.count(shift => shift.fills(job_id, hour)) <= 1 }
  }

  if shifts.size > 0 { apart_shifts_fill_once(shifts[..shifts.size - 1]) }
}

// Adds a shift to one person's. If it continues another at the same job, the two become one.
pub fn with_shift(shifts: [Shift], added: Shift) -> List<Shift> {
  claim every shift in shifts { result.any(kept => kept.covers(shift)) }
  claim result.any(kept => kept.covers(added))
  claim every kept in result { is_made_from(kept, shifts, added) }
  claim every job_id: Text {
    every hour in 0..24 {
      if any_fills(result, job_id, hour) {
        any_fills(shifts, job_id, hour) or added.fills(job_id, hour)
      }
    }
  }

  claim every kept in result { kept.job_id == added.job_id or shifts.has(kept) }
  claim every span: Span {
    if are_within(shifts, span) and span.contains(added.span) { are_within(result, span) }
  }

  claim every span: Span {
    if avoids(shifts, span) and not added.span.overlaps(span) { avoids(result, span) }
  }

  var joined = copy added, others = List<Shift>()
  for shift in shifts {
    // Only spans that touch are joined, so no hour between them is invented.
    invariant is_made_from(joined, shifts, added)

    if shift.job_id == joined.job_id and shift.span.touches(joined.span) {
      joined.span = joined.span.stretched_over(shift.span)
    } else {
      others.push(shift)
    }
  }

  others.push(joined)
  others
}

// Gives some of one person's hours to another job. The rest stay as they are.
pub fn reassigned(shifts: [Shift], to: Shift) -> List<Shift> {
  claim every job_id: Text {
    every hour in 0..24 {
      any_fills(result, job_id, hour)
        == if to.span.has(hour) { job_id == to.job_id } else { any_fills(shifts, job_id, hour) }
    }
  }

  claim result.any(kept => kept.covers(to))
  claim every kept in result {
    kept.job_id == to.job_id or shifts.any(own => own.job_id == kept.job_id)
  }

  claim every span: Span {
    if are_within(shifts, span) and span.contains(to.span) { are_within(result, span) }
  }

  claim every span: Span {
    if avoids(shifts, span) and not to.span.overlaps(span) { avoids(result, span) }
  }

  rest = shifts.flat_map(shift => shift.around(to.span))
  prove every job_id: Text {
    every hour in 0..24 {
      any_fills(rest, job_id, hour) == (any_fills(shifts, job_id, hour) and not to.span.has(hour))
    }
  }

  with_shift(rest, to)
}

// Whether each of a shift's hours is in `added` or in one of the `shifts`, at the same job.
spec fn is_made_from(kept: Shift, shifts: [Shift], added: Shift) -> Bool {
  every hour in kept.span.from..kept.span.to {
    (added.job_id == kept.job_id and added.span.has(hour))
      or any shift in shifts { shift.job_id == kept.job_id and shift.span.has(hour) }
  }
}

pub spec fn avoids(shifts: [Shift], span: Span) -> Bool {
  every shift in shifts { not shift.span.overlaps(span) }
}

pub spec fn are_within(shifts: [Shift], span: Span) -> Bool {
  every shift in shifts { span.contains(shift.span) }
}

pub spec fn any_has(shifts: [Shift], hour: Int) -> Bool {
  any shift in shifts { shift.span.has(hour) }
}

pub spec fn any_fills(shifts: [Shift], job_id: Str, hour: Int) -> Bool {
  any shift in shifts { shift.fills(job_id, hour) }
}
