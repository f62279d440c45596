// Cuts one day's offers into proposed shifts.
//
// Finding the very best plan is too slow, so this starts with a greedy one. It then keeps taking a
// few people off the plan and putting them back, and keeps each result that's no worse. Its dice
// are seeded, so the same offers always give the same plan.
import random
import ../share/headcounts { Headcounts }
import ../share/hours { Span }
import ../share/terms { Shift, reassigned, total_hours, with_shift }
import ./assignment { Assignment, trips }

const rounds_per_offer = 150
const most_rounds = 12_000

// `places` has the places that are still open, after the proposals so far, and `below_minimum` has
// those of them that a job can't run without. That's below 0 where a job could spare someone who is
// proposed.
type Search {
  places: Headcounts,
  below_minimum: Headcounts,
  offers: List<Assignment>,
  dice: random.Rng,
}

// Fills as many of the places that are `below_minimum` as it can, and then of all the open
// `places`, which include those. Returns the offers in the same order. Any proposals that they come
// with are kept if they still fit, unless changing them fills more.
pub fn propose(
  places: Headcounts,
  below_minimum: Headcounts,
  offers: [Assignment],
) -> List<Assignment> {
  claim puts_minimums_first(result, below_minimum)

  var search = Search { places, below_minimum, offers, dice: random.new(1) }
  everyone = List.filled_by(offers.size, index => index)
  for index in everyone { search.keep_if_fitting(index) }
  has_earlier_plan = search.offers.any(offer => not offer.proposed.is_empty())
  has_to_change = has_misplaced(search.offers, below_minimum)

  // Those who have the least choice of hours go first.
  search.fill(everyone.sorted_by(it => offers[it].terms.window.length()))
  search.settle(everyone, below_minimum)

  (first_try, first) = (copy search.offers, search.worth(everyone))
  for _ in 0..min(offers.size * rounds_per_offer, most_rounds) { search.rework_a_few() }
  search.settle(everyone, below_minimum)

  // Fewer shifts are no reason to change an earlier plan, unless it has to change anyway.
  last = search.worth(everyone)
  is_better = (last.0, last.1) > (first.0, first.1) or (has_to_change and last > first)
  if has_earlier_plan and not is_better { first_try } else { search.offers }
}

// Whether nobody is proposed for a job that has its minimum without them, in an hour when another
// that their offer allows is left below its own.
spec fn puts_minimums_first(offers: [Assignment], below_minimum: Headcounts) -> Bool {
  every offer in offers {
    every shift in offer.proposed {
      every hour in shift.span.from..shift.span.to {
        proposed_for(offers, shift.job_id, hour) <= below_minimum.at(shift.job_id, hour)
          or every job_id: Text {
            offer.terms.ruled_out.has(job_id)
              or proposed_for(offers, job_id, hour) >= below_minimum.at(job_id, hour)
          }
      }
    }
  }
}

spec fn proposed_for(offers: [Assignment], job_id: Str, hour: Int) -> Int {
  offers.sum(offer => offer.proposed.count(shift => shift.fills(job_id, hour)))
}

// Goes on until nobody is spare at one job while another that they could do can't run.
fn Search.settle(edit self, everyone: [Int], below_minimum: Headcounts) {
  claim puts_minimums_first(@offers, below_minimum)

  while has_misplaced(@offers, below_minimum) { @fill(everyone) }
}

fn has_misplaced(offers: [Assignment], below_minimum: Headcounts) -> Bool {
  claim result or puts_minimums_first(offers, below_minimum)

  var left = copy below_minimum
  for done, offer in offers {
    invariant every job_id: Text {
      every hour in 0..24 {
        left.at(job_id, hour)
          == below_minimum.at(job_id, hour) - proposed_for(offers[..done], job_id, hour)
      }
    }

    left.subtract(offer.proposed)
  }

  offers.any(offer => find_switch(offer, left) is not none)
}

// Returns one proposed hour that its job could spare, and the same hour at a job that can't run.
fn find_switch(offer: Assignment, below_minimum: Headcounts) -> (Shift, Shift)? {
  claim if result is none {
    every shift in offer.proposed {
      every hour in shift.span.from..shift.span.to {
        below_minimum.at(shift.job_id, hour) >= 0 or every job_id: Text {
          offer.terms.ruled_out.has(job_id) or below_minimum.at(job_id, hour) <= 0
        }
      }
    }
  }

  for shift in offer.proposed {
    for hour in shift.span.from..shift.span.to {
      if below_minimum.at(shift.job_id, hour) >= 0 { continue }
      for job_id, hourly in below_minimum.by_job {
        if hourly[hour] > 0 and not offer.terms.ruled_out.has(job_id) {
          span = Span { from: hour, to: hour + 1 }
          return (Shift { ..shift, span }, Shift { job_id, span })
        }
      }
    }
  }

  none
}

fn Search.keep_if_fitting(edit self, index: Int) {
  offer = copy @offers[index]
  left = offer.proposed.filter(shift => not offer.confirmed.any(it => it.covers(shift)))
  still_fits = offer.terms.allows(offer.confirmed + left)
    and trips(offer.confirmed + left) <= max(1, trips(offer.confirmed))
    and left.all(shift => @places.has_room_for(shift) and not offer.is_busy_during(shift.span))

  @offers[index].proposed.clear()
  if still_fits { @give(index, left) }
}

// Fewer places below the minimums is better, then more hours covered, and then fewer and so longer
// shifts.
fn Search.worth(self, group: [Int]) -> (Int, Int, Int) {
  (
    -@below_minimum.total_above_zero(),
    group.sum(index => total_hours(@offers[index].proposed)),
    -group.sum(index => Int(@offers[index].proposed.size)),
  )
}

fn Search.rework_a_few(edit self) {
  var group = List<Int>()
  for _ in 0..2 + @dice.below(3) {
    index = @dice.below(@offers.size)
    if not group.has(index) { group.push(index) }
  }

  worth_before = @worth(group)
  earlier = group.map(index => @release(index))
  @fill(group)
  if @worth(group) >= worth_before { return }

  for index in group { _ = @release(index) }
  for position, index in group { @give(index, earlier[position]) }
}

fn Search.give(edit self, index: Int, shifts: [Shift]) {
  for shift in shifts {
    @add_places(shift, -1)
    @offers[index].proposed = with_shift(@offers[index].proposed, shift)
  }
}

fn Search.release(edit self, index: Int) -> List<Shift> {
  released = replace(edit @offers[index].proposed, [])
  for shift in released { @add_places(shift, 1) }
  released
}

fn Search.add_places(edit self, shift: Shift, people: Int) {
  @places.add(shift, people)
  @below_minimum.add(shift, people)
}

// The whole group has a turn at the places below the minimums before any of it takes the others.
fn Search.fill(edit self, group: [Int]) {
  if @below_minimum.total_above_zero() > 0 {
    for index in group {
      while pick_shift(@offers[index], @below_minimum, edit @dice) is some(shift) {
        @give(index, [shift])
      }
    }
  }

  loop {
    for index in group {
      while pick_shift(@offers[index], @places, edit @dice) is some(shift) { @give(index, [shift]) }
    }

    // A switch leaves a place that someone else may be able to fill.
    if not @switch_jobs(group) { return }
  }
}

// Returns whether anyone was switched to a job that couldn't run. Their hours stay the same.
fn Search.switch_jobs(edit self, group: [Int]) -> Bool {
  if @below_minimum.total_above_zero() == 0 { return false }
  var has_switched = false
  for index in group {
    while find_switch(@offers[index], @below_minimum) is some((spare, needed)) {
      @add_places(spare, 1)
      @add_places(needed, -1)
      @offers[index].proposed = reassigned(@offers[index].proposed, needed)
      has_switched = true
    }
  }

  has_switched
}

// Returns a shift that the offer and the places have room for, if there is one. It's usually the
// longest, and chance decides between those that are nearly as long.
fn pick_shift(offer: Assignment, places: Headcounts, edit dice: random.Rng) -> Shift? {
  (window, spare_hours) = (offer.terms.window, offer.spare_hours())
  if spare_hours == 0 { return none }

  var best: Shift? = none, best_score = 0
  for job_id, hourly in places.by_job {
    if offer.terms.ruled_out.has(job_id) { continue }
    for from in window.from..window.to {
      for to in from + 1..=min(window.to, from + spare_hours) {
        if hourly[to - 1] <= 0 { break }
        span = Span { from, to }
        score = span.length() * 100 + dice.below(150)
        if score > best_score and offer.could_add(span) {
          (best, best_score) = (Shift { job_id, span }, score)
        }
      }
    }
  }

  best
}
