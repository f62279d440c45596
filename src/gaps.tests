import ../share/headcounts
import ../share/terms { any_hours, shift }
import ./drawn_days { Stretch, Wish, jobs_at, people_at }

fn at_till(name: Str, from: Int, to: Int, ruled_out: List<Text> = []) -> Candidate {
  terms = any_hours(to - from, from, to, ruled_out)
  Candidate {
    volunteer_id: name,
    offer: Assignment { offer_id: name, terms, confirmed: [shift("till", from, to)] },
  }
}

// Moves need saved offers, so moves.tests and saturday.tests try those.
fn gaps_in(
  missing: [Shift],
  below_minimum: [Shift] = [],
  candidates: [Candidate] = [],
) -> List<Gap> {
  find(headcounts.count(missing), headcounts.count(below_minimum), candidates, _ => [])
}

fn suggested(gap: Shift, candidates: [Candidate]) -> List<Text> {
  gaps_in([gap], candidates: candidates)[0].suggestions
    .map(it => "{it.offer_id} {it.extra.span.from}-{it.extra.span.to}")
}

test "a gap ends where the number of people missing changes" {
  missing = [shift("grill", 20, 24), shift("grill", 21, 22), shift("till", 0, 2)]
  expect gaps_in(missing).map(gap => "{gap.job_id} {gap.span.from}-{gap.span.to}: {gap.people}")
    == ["till 0-2: 1", "grill 20-21: 1", "grill 21-22: 2", "grill 22-24: 1"]
}

test "a gap also ends where the number below the minimum changes, and those below come first" {
  missing = [shift("grill", 8, 14), shift("grill", 8, 14), shift("till", 9, 12)]
  below_minimum = [shift("grill", 11, 13), shift("grill", 12, 13), shift("till", 10, 12)]
  expect gaps_in(missing, below_minimum: below_minimum)
      .map(gap => "{gap.job_id} {gap.span.from}-{gap.span.to}: {gap.people_below_minimum}")
    == [
      "till 10-12: 1", "grill 11-12: 1", "grill 12-13: 2", "grill 8-11: 0", "till 9-10: 0",
      "grill 13-14: 0",
    ]
}

test "people are asked to stay on or come early, for two hours at most, least busy first" {
  expect suggested(shift("grill", 11, 14), [at_till("ann", 8, 11), at_till("bo", 14, 16)])
    == ["bo 12-14", "ann 11-13"]
}

test "nobody is suggested who is busy then, has gone home, ruled the job out or said no" {
  said_no = Candidate { ..at_till("di", 8, 11), off_limits: [Span { from: 11, to: 12 }] }
  unsuitable = [
    at_till("ann", 9, 12),
    at_till("bo", 8, 10),
    at_till("cy", 8, 11, ["grill"]),
    said_no,
  ]
  expect suggested(shift("grill", 11, 12), unsuitable).is_empty()
}

test "a backup is suggested for the hours next to their offer" {
  backup = Candidate {
    volunteer_id: "ann",
    offer: Assignment { offer_id: "ann", terms: any_hours(2, 8, 10) },
  }

  expect suggested(shift("grill", 10, 11), [copy backup]) == ["ann 10-11"]
  expect suggested(shift("grill", 11, 12), [backup]).is_empty()
}

// ## Any day at all

// Stretches lie between 8 and 19, so this lets them reach both ends of the day.
type HoursLater = Int where -8 <= it <= 5

// There are fewer of them than offers, so some have several.
type Volunteer = ann | bo | cy | di | ed

// `other_hours` are those that they've said no to, or else are working from another offer.
data Helper {
  volunteer: Volunteer,
  wish: Wish,
  has_proposal: Bool,
  other_hours: Stretch?,
  said_no: Bool,
}

fn Helper.as_candidate(self, name: Str) -> Candidate {
  var offer = Assignment { ..@wish.as_assignment(), offer_id: name }
  if not (@has_proposal and offer.terms.allows(offer.shifts())) { offer.proposed.clear() }
  spans: List<Span> = if @other_hours is some(stretch) { [stretch.as_shift().span] } else { [] }
  volunteer_id = Text(@volunteer.name)
  if @said_no { return Candidate { volunteer_id, offer, off_limits: spans } }
  Candidate { volunteer_id, offer: Assignment { ..offer, busy: spans } }
}

// NOTES.md's rule for a suggestion, an hour at a time.
fn may_be_asked(candidate: Candidate, job_id: Str, from: Int, to: Int) -> Bool {
  Assignment { terms, confirmed, proposed, busy, .. } = candidate.offer
  shifts = confirmed + proposed
  for hour in from..to {
    is_taken = (busy + candidate.off_limits).any(span => span.from <= hour < span.to)
    if is_taken or not jobs_at(shifts, hour).is_empty() { return false }
  }

  is_at_the_booth = not (jobs_at(shifts, from - 1) + jobs_at(shifts, to)).is_empty()
  is_by_their_offer = terms.window.from <= to and from <= terms.window.to
  not terms.ruled_out.has(job_id)
    and if shifts.is_empty() { is_by_their_offer } else { is_at_the_booth }
}

// Lists everything that anyone could be asked for, keeps each person's best, and then the best
// three of those.
fn best_suggestions(gap: Gap, candidates: [Candidate]) -> List<Suggestion> {
  var options = List<(Int, Shift)>()  // with the candidate's position
  for at, candidate in candidates {
    for from in gap.span.from..gap.span.to {
      for to in from + 1..=min(from + 2, gap.span.to) {
        if may_be_asked(candidate, gap.job_id, from, to) {
          options.push((at, shift(gap.job_id, from, to)))
        }
      }
    }
  }

  // These offers are drawn apart, so two of one person's can even start together.
  options.sort_by(((at, _)) => (hours_worked(candidates[at]), at))
  options.sort_by(((at, extra)) => {
    (extra.span.from - extra.span.to, extra.span.from, candidates[at].offer.terms.window.from)
  })

  var listed = Set<Text>(), best = List<(Int, Shift)>()
  for (at, extra) in options {
    if listed.add(candidates[at].volunteer_id) { best.push((at, extra)) }
  }

  best.sort_by(((at, extra)) => (extra.span.from - extra.span.to, hours_worked(candidates[at]), at))
  best[..min(3, best.size)].map(((at, extra)) => Suggestion {
    volunteer_id: candidates[at].volunteer_id,
    offer_id: candidates[at].offer.offer_id,
    extra,
  })
}

fn hours_worked(candidate: Candidate) -> Int {
  candidate.offer.shifts().sum(it => it.span.to - it.span.from)
}

test "the gaps are exactly the missing places, in order, and each is as long as it can be" (
  stretches: List<(Stretch, Bool)>,
  hours_later: HoursLater,
) {
  has_minimums = each(false, true)
  var missing = List<Shift>(), below_minimum = List<Shift>()
  for (stretch, is_below) in stretches {
    Shift { job_id, span } = stretch.as_shift()
    place = shift(job_id, span.from + hours_later, span.to + hours_later)
    missing.push(place)
    if has_minimums and is_below { below_minimum.push(place) }
  }

  found = gaps_in(missing, below_minimum: below_minimum)
  order = found.map(gap => gap.span.from + if gap.people_below_minimum > 0 { 0 } else { 100 })
  expect order == order.sorted()
  for job_id in ["grill", "till", "sink"] {
    for hour in 0..24 {
      short = (people_at(missing, job_id, hour), people_at(below_minimum, job_id, hour))
      here = found.filter(gap => gap.job_id == job_id and gap.span.from <= hour < gap.span.to)
      expect here.map(gap => (gap.people, gap.people_below_minimum))
        == if short.0 == 0 { [] } else { [short] }
      if here.first() is some(gap) and gap.span.from == hour {
        expect (people_at(missing, job_id, hour - 1), people_at(below_minimum, job_id, hour - 1))
          != short
      }
    }
  }
}

test "each gap has the best three suggestions that the rules allow" (
  stretches: [Stretch; 3],
  helpers: [Helper; 6],
) {
  candidates = List.filled_by(6, it => helpers[it].as_candidate("{it}"))
  for gap in gaps_in(stretches.map(it => it.as_shift()), candidates: candidates) {
    expect gap.suggestions == best_suggestions(gap, candidates)
  }
}
