// Whole hours of one day, by the clock at the fair.

// 24 is the midnight at the end of the day.
pub type Hour = Int where 0 <= it <= 24

// One unbroken stretch of time. It ends as the hour `to` begins.
pub data Span { from: Hour, to: Hour } where from < to, "The end has to be after the start."

// The code of the refusal that new hours get if they'd cut other shifts than were agreed to.
pub const other_cuts = "other_cuts"

// Returns none if the hours are out of order, or aren't in one day.
pub fn span_between(from: Int, to: Int) -> Span? {
  if 0 <= from < to <= 24 { Span { from, to } } else { none }
}

pub fn Span.length(self) -> Int { @to - @from }

pub fn Span.has(self, hour: Int) -> Bool { @from <= hour < @to }

pub fn Span.hours(self) -> List<Int> { List.filled_by(@length(), offset => @from + offset) }

pub fn Span.contains(self, other: Span) -> Bool { @from <= other.from and other.to <= @to }

pub fn Span.overlaps(self, other: Span) -> Bool { @from < other.to and other.from < @to }

// Whether one begins just as the other ends.
pub fn Span.touches(self, other: Span) -> Bool { @to == other.from or other.to == @from }

// Returns the shortest span that contains both.
pub fn Span.stretched_over(self, other: Span) -> Span {
  Span { from: min(@from, other.from), to: max(@to, other.to) }
}

// Returns each unbroken stretch of its hours that pass the test, the earliest first.
pub fn Span.stretches(self, passes: fn(Int) -> Bool) -> List<Span> {
  var found = List<Span>(), from = Int(@from)
  for hour in @from..=@to {
    if hour < @to and passes(hour) { continue }
    if span_between(from, hour) is some(stretch) { found.push(stretch) }
    from = hour + 1
  }

  found
}

// The rules are written with `contains` and `overlaps`, so this says what they mean hour by hour.
pub proof fn spans_compare_by_their_hours(a: Span, b: Span) {
  claim a.contains(b) == every hour in 0..24 {
    if b.has(hour) { a.has(hour) }
  }

  claim a.overlaps(b) == any hour in 0..24 { a.has(hour) and b.has(hour) }
}
