pub fn shift(job_id: Str, from: Int, to: Int) -> Shift { Shift { job_id, span: Span { from, to } } }

pub fn any_hours(most_hours: Int, from: Int, to: Int, ruled_out: List<Text> = []) -> Terms {
  Terms { window: Span { from, to }, most_hours, ruled_out }
}

test "shifts have to be inside the window, the hours and the jobs that were offered" {
  offered = any_hours(3, 8, 14, ["grill"])
  expect offered.allows([])
  expect offered.allows([shift("till", 8, 11)]) and offered.allows([shift("till", 11, 14)])
  expect offered.allows([shift("till", 9, 11), shift("sink", 11, 12)])

  expect not offered.allows([shift("till", 7, 9)]) and not offered.allows([shift("till", 13, 15)])
  expect not offered.allows([shift("till", 8, 12)])
  expect not offered.allows([shift("till", 8, 10), shift("sink", 12, 14)])
  expect not offered.allows([shift("grill", 8, 9)])
  expect not offered.allows([shift("till", 9, 11), shift("sink", 10, 11)])
}

test "a shift joins its neighbors at the same job, and no others" {
  expect with_shift([shift("till", 8, 9), shift("till", 10, 12)], shift("till", 9, 10))
    == [shift("till", 8, 12)]
  expect with_shift([shift("sink", 8, 9), shift("till", 11, 12)], shift("till", 9, 10)).size == 3
}

test "an offer is extended no further than it has to be" {
  offered = any_hours(3, 8, 12)
  expect offered.extended_for([shift("till", 8, 11)], shift("till", 11, 12)) == any_hours(4, 8, 12)
  expect offered.extended_for([shift("till", 11, 12)], shift("till", 12, 13)) == any_hours(3, 8, 13)
  expect offered.extended_for([shift("till", 8, 11)], shift("sink", 7, 8)) == any_hours(4, 7, 12)
  expect any_hours(8, 8, 10).extended_for([], shift("till", 10, 11)) == any_hours(2, 8, 11)
}
