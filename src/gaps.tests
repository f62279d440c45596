import ../share/headcounts
import ../share/terms { any_hours, shift }

fn at_till(name: Str, from: Int, to: Int, ruled_out: List<Text> = []) -> Candidate {
  terms = any_hours(to - from, from, to, ruled_out)
  Candidate { offer: Assignment { offer_id: name, terms, confirmed: [shift("till", from, to)] } }
}

fn suggested(gap: Shift, candidates: [Candidate]) -> List<Text> {
  find(headcounts.count([gap]), candidates)[0].suggestions
    .map(it => "{it.offer_id} {it.extra.span.from}-{it.extra.span.to}")
}

test "a gap ends where the number of people missing changes" {
  missing = headcounts.count([shift("grill", 20, 24), shift("grill", 21, 22), shift("till", 0, 2)])
  expect find(missing, []).map(gap => "{gap.job_id} {gap.span.from}-{gap.span.to}: {gap.people}")
    == ["till 0-2: 1", "grill 20-21: 1", "grill 21-22: 2", "grill 22-24: 1"]
}

test "people are asked to stay on or come early, for two hours at most, least busy first" {
  expect suggested(shift("grill", 11, 14), [at_till("ann", 8, 11), at_till("bo", 14, 16)])
    == ["bo 12-14", "ann 11-13"]
}

test "nobody is suggested who is busy then, has gone home, ruled the job out or said no" {
  said_no = Candidate { ..at_till("di", 8, 11), off_limits: [Span { from: 11, to: 12 }] }
  unsuitable = [
    at_till("ann", 9, 12),
    at_till("bo", 8, 10),
    at_till("cy", 8, 11, ["grill"]),
    said_no,
  ]
  expect suggested(shift("grill", 11, 12), unsuitable).is_empty()
}

test "a backup is suggested for the hours next to their offer" {
  backup = Candidate { offer: Assignment { offer_id: "ann", terms: any_hours(2, 8, 10) } }
  expect suggested(shift("grill", 10, 11), [copy backup]) == ["ann 10-11"]
  expect suggested(shift("grill", 11, 12), [backup]).is_empty()
}
