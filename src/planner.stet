// Cuts one day's offers into proposed shifts.
//
// Finding the very best plan is too slow, so this starts with a greedy one. It then keeps taking a
// few people off the plan and putting them back, and keeps each result that's no worse. Its dice
// are seeded, so the same offers always give the same plan.
import random
import ../share/headcounts { Headcounts }
import ../share/hours { Span }
import ../share/terms { Shift, total_hours, with_shift }
import ./assignment { Assignment, trips }

const rounds_per_offer = 150
const most_rounds = 12_000

// `places` has the places that are still open, after the proposals so far.
type Search { places: Headcounts, offers: List<Assignment>, dice: random.Rng }

// Fills as many of the open `places` as it can, and returns the offers in the same order. Any
// proposals that they come with are kept if they still fit, unless changing them covers more.
pub fn propose(places: Headcounts, offers: [Assignment]) -> List<Assignment> {
  var search = Search { places, offers, dice: random.new(1) }
  everyone = List.filled_by(offers.size, index => index)
  for index in everyone { search.keep_if_fitting(index) }
  has_earlier_plan = search.offers.any(offer => not offer.proposed.is_empty())

  // Those who have the least choice of hours go first.
  for index in everyone.sorted_by(it => offers[it].terms.window.length()) { search.fill(index) }

  (first_try, (first_hours, _)) = (copy search.offers, search.worth(everyone))
  for _ in 0..min(offers.size * rounds_per_offer, most_rounds) { search.rework_a_few() }
  if has_earlier_plan and search.worth(everyone).0 == first_hours {
    first_try
  } else {
    search.offers
  }
}

fn Search.keep_if_fitting(edit self, index: Int) {
  offer = copy @offers[index]
  left = offer.proposed.filter(shift => not offer.confirmed.any(it => it.covers(shift)))
  still_fits = offer.terms.allows(offer.confirmed + left)
    and trips(offer.confirmed + left) <= max(1, trips(offer.confirmed))
    and left.all(shift => @places.has_room_for(shift) and not offer.is_busy_during(shift.span))

  @offers[index].proposed.clear()
  if still_fits { @give(index, left) }
}

// More hours covered is better, and after that, fewer and so longer shifts.
fn Search.worth(self, group: [Int]) -> (Int, Int) {
  (
    group.sum(index => total_hours(@offers[index].proposed)),
    -group.sum(index => Int(@offers[index].proposed.size)),
  )
}

fn Search.rework_a_few(edit self) {
  var group = List<Int>()
  for _ in 0..2 + @dice.below(3) {
    index = @dice.below(@offers.size)
    if not group.has(index) { group.push(index) }
  }

  worth_before = @worth(group)
  earlier = group.map(index => @release(index))
  for index in group { @fill(index) }
  if @worth(group) >= worth_before { return }

  for index in group { _ = @release(index) }
  for position, index in group { @give(index, earlier[position]) }
}

fn Search.give(edit self, index: Int, shifts: [Shift]) {
  for shift in shifts {
    @places.add(shift, -1)
    @offers[index].proposed = with_shift(@offers[index].proposed, shift)
  }
}

fn Search.release(edit self, index: Int) -> List<Shift> {
  released = replace(edit @offers[index].proposed, [])
  for shift in released { @places.add(shift, 1) }
  released
}

fn Search.fill(edit self, index: Int) {
  while pick_shift(@offers[index], @places, edit @dice) is some(shift) { @give(index, [shift]) }
}

// Returns a shift that the offer and the places have room for, if there is one. It's usually the
// longest, and chance decides between those that are nearly as long.
fn pick_shift(offer: Assignment, places: Headcounts, edit dice: random.Rng) -> Shift? {
  (window, spare_hours) = (offer.terms.window, offer.spare_hours())
  if spare_hours == 0 { return none }

  var best: Shift? = none, best_score = 0
  for job_id, hourly in places.by_job {
    if offer.terms.ruled_out.has(job_id) { continue }
    for from in window.from..window.to {
      for to in from + 1..=min(window.to, from + spare_hours) {
        if hourly[to - 1] == 0 { break }
        span = Span { from, to }
        score = span.length() * 100 + dice.below(150)
        if score > best_score and offer.could_add(span) {
          (best, best_score) = (Shift { job_id, span }, score)
        }
      }
    }
  }

  best
}
