// How times and offers are put into words, on the page and in mail.
import time
import ./booth { Job }
import ./hours { Span }
import ./terms { Shift, Terms }

const weekdays: [Str] = [
  "Monday", "Tuesday", "Wednesday", "Thursday", "Friday", "Saturday", "Sunday",
]

pub fn hour(of_day: Int) -> Text {
  match of_day {
    0 | 24 => "midnight"
    12 => "noon"
    1..=11 => "{of_day} am"
    else => "{of_day - 12} pm"
  }
}

// For the axis of a chart, where there's little room.
pub fn short_hour(of_day: Int) -> Text {
  "{(of_day + 11) % 12 + 1}{if of_day < 12 { "a" } else { "p" }}"
}

pub fn span(hours: Span) -> Text { "{hour(hours.from)} to {hour(hours.to)}" }

pub fn hour_count(count: Int) -> Text { count.with_noun("hour", "hours") }

pub fn cant_run(people_short: Int) -> Text { "Can't run: {people_short} below the minimum" }

pub fn weekday(date: time.Date) -> Text { weekdays[time.days_between(date.monday(), date)] }

pub fn day(date: time.Date) -> Text {
  "{weekday(date)}, {time.month_names[date.month - 1]} {date.day}"
}

pub fn offer(offered: Terms, jobs: [Job]) -> Text {
  window = offered.window
  times = if offered.hours() == window.length() {
    "From {span(window)}"
  } else {
    "Any {hour_count(offered.hours())} between {hour(window.from)} and {hour(window.to)}"
  }

  ruled_out = jobs.filter(job => offered.ruled_out.has(job.id)).map(job => Text(job.name))
  if ruled_out.is_empty() { times } else { "{times}, but never {ruled_out.join(" or ")}" }
}

// Says what working the `extra` hours would mean for someone who has these shifts.
pub fn extension(shifts: [Shift], extra: Span) -> Text {
  if shifts.any(shift => shift.span.to == extra.from) { return "stay until {hour(extra.to)}" }
  if shifts.any(shift => shift.span.from == extra.to) { return "start at {hour(extra.from)}" }
  "come from {span(extra)}"
}
