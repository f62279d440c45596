import ./terms { any_hours, shift }

expect [0, 1, 11, 12, 13, 23, 24].map(it => hour(it))
  == ["midnight", "1 am", "11 am", "noon", "1 pm", "11 pm", "midnight"]

expect [0, 11, 12, 13].map(it => short_hour(it)) == ["12a", "11a", "12p", "1p"]

expect day(time.Date { year: 2027, month: 3, day: 6 }) == "Saturday, March 6"
expect day(time.Date { year: 2027, month: 12, day: 26 }) == "Sunday, December 26"

test "an offer reads as its volunteer would say it" {
  jobs = [Job { id: "1", name: "Grill", duties: "", hue: 1 }]
  expect offer(any_hours(3, 8, 14, ["1"]), jobs)
    == "Any 3 hours between 8 am and 2 pm, but never Grill"
  expect offer(any_hours(each(2, 5), 10, 12, ["a removed job"]), jobs) == "From 10 am to noon"
}

test "extra hours are worded by where they fall" {
  expect extension([shift("till", 9, 11)], Span { from: 11, to: 13 }) == "stay until 1 pm"
  expect extension([shift("till", 9, 11)], Span { from: 7, to: 9 }) == "start at 7 am"
  expect extension([], Span { from: 7, to: 9 }) == "come from 7 am to 9 am"
}
