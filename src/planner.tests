import ../share/headcounts
import ../share/terms { Terms, any_hours, shift }
import ./access { OfferRow }
import ./club { saturday }
import ./drawn_days { Small, Stretch, TestJob, Wish, jobs_at, people_at }
import ./saved_offer { SavedOffer }
import ./volunteer_day { VolunteerDay }

fn offered(terms: Terms, confirmed: List<Shift> = [], proposed: List<Shift> = []) -> Assignment {
  Assignment { offer_id: "", terms, confirmed, proposed }
}

fn proposals(
  places: [Shift],
  offers: [Assignment],
  below_minimum: [Shift] = [],
) -> List<List<Shift>> {
  propose(headcounts.count(places), headcounts.count(below_minimum), offers)
    .map(it => it.proposed.sorted_by(one => one.span.from))
}

test "a loose offer is trimmed to the hours that are needed" {
  expect proposals(
    [shift("till", 10, 12), shift("grill", 8, 14)],
    [offered(any_hours(3, 8, 14, ["grill"]))],
  ) == [[shift("till", 10, 12)]]
  expect proposals([], [offered(any_hours(3, 8, 14))]) == [[]]
  expect proposals([shift("till", 10, 12)], []).is_empty()
}

test "someone who'll do anything leaves the till to someone who won't grill" {
  expect proposals(
    [shift("till", 8, 11), shift("grill", 8, 11)],
    [offered(any_hours(3, 8, 11)), offered(any_hours(3, 8, 14, ["grill"]))],
  ) == [[shift("grill", 8, 11)], [shift("till", 8, 11)]]
}

test "spare hours are proposed next to a confirmed shift, and never as a second trip" {
  expect proposals(
    [shift("sink", 10, 11), shift("till", 12, 14)],
    [offered(any_hours(4, 8, 14), confirmed: [shift("grill", 8, 10)])],
  ) == [[shift("sink", 10, 11)]]
}

test "an earlier proposal stays, until moving it covers more" {
  from = each(8, 9, 10)
  ann = offered(any_hours(2, 8, 12), proposed: [shift("till", from, from + 2)])
  expect proposals([shift("till", 8, 12)], [copy ann]) == [copy ann.proposed]
  expect proposals([shift("till", 8, 12)], [ann, offered(any_hours(2, 8, 10))])
    == [[shift("till", 10, 12)], [shift("till", 8, 10)]]
}

test "hours that are taken by another offer aren't proposed, even if they were before" {
  ann = offered(any_hours(3, 8, 12), proposed: each([], [shift("till", 8, 11)]))
  busy_ann = Assignment { ..ann, busy: [Span { from: 8, to: 10 }] }
  expect proposals([shift("till", 8, 12)], [busy_ann]) == [[shift("till", 10, 12)]]
}

// ## Minimums

test "one hour that a job can't run without comes before three that it can" {
  ann = offered(any_hours(3, 8, 14), proposed: each([], [shift("grill", 8, 11)]))
  till = shift("till", 13, 14)
  expect proposals([shift("grill", 8, 11), till], [ann], below_minimum: [till]) == [[till]]
}

test "someone works through a quiet stretch to reach two hours below a minimum" {
  below_minimum = [shift("till", 8, 9), shift("till", 11, 12)]
  expect proposals(
    below_minimum + [shift("grill", 6, 14)],
    [offered(any_hours(4, 6, 14))],
    below_minimum: below_minimum,
  ) == [[shift("till", 8, 9), shift("grill", 9, 11), shift("till", 11, 12)]]
}

test "an earlier plan that has to change for a minimum gets the fewest shifts" {
  earlier = [
    offered(any_hours(6, 8, 14), proposed: [shift("grill", 8, 14)]),
    offered(any_hours(2, 10, 12), proposed: [shift("grill", 10, 12)]),
  ]
  (grill, till) = (shift("grill", 8, 14), shift("till", 10, 12))
  expect proposals([grill, grill, till], earlier, below_minimum: [grill, till]) == [[grill], [till]]
}

// ## Any day at all

test "every plan keeps the rules, hour by hour, and wastes nobody" (
  places: List<Stretch>,
  minimum_places: List<Stretch>,
  wishes: [Wish; 5],
) {
  below_minimum = if each(false, true) { minimum_places.map(it => it.as_shift()) } else { [] }
  (open, offers) =
    (places.map(it => it.as_shift()) + below_minimum, wishes.map(it => it.as_assignment()))
  plan = propose(headcounts.count(open), headcounts.count(below_minimum), offers)
  expect plan.map(it => copy it.confirmed) == offers.map(it => copy it.confirmed)

  all_proposed = plan.flat_map(it => copy it.proposed)
  for planned in plan {
    Terms { window, most_hours, ruled_out, .. } = planned.terms
    worked = List.filled_by(24, hour => jobs_at(planned.shifts(), hour).size)
    expect worked.all(count => count <= 1) and worked.sum() <= most_hours
    expect List.filled_by(23, hour => worked[hour] < worked[hour + 1]).count(arrives => arrives)
      <= 1

    for job in TestJob.all {
      for hour in 1..23 {
        is_offered = window.from <= hour < window.to and not ruled_out.has(job.name)
        expect is_offered or not jobs_at(planned.shifts(), hour).has(job.name)

        left = jobs_at(open, hour).count(it => it == job.name)
          - jobs_at(all_proposed, hour).count(it => it == job.name)
        is_at_hand =
          worked[hour] == 0 and (worked.sum() == 0 or worked[hour - 1] + worked[hour + 1] > 0)
        expect left >= 0
        expect not (left > 0 and is_offered and is_at_hand and worked.sum() < most_hours)

        if is_offered
            and people_at(all_proposed, job.name, hour) < people_at(below_minimum, job.name, hour) {
          for own_job in jobs_at(planned.proposed, hour) {
            expect people_at(all_proposed, own_job, hour) <= people_at(below_minimum, own_job, hour)
          }
        }
      }
    }
  }
}

test "confirming one proposal leaves the rest, unless that fills more of the minimums or more hours" (
  places: [Stretch; 3],
  minimum_places: [Stretch; 3],
  wishes: [Wish; 5],
  which: Small,
) {
  below_minimum = headcounts.count(minimum_places.map(it => it.as_shift()))
  open = headcounts.count((places[..] + minimum_places[..]).map(it => it.as_shift()))
  var kept = propose(open, below_minimum, wishes.map(it => it.as_assignment()))
  chosen = kept[which % 5].proposed.pop() else return
  kept[which % 5].confirmed = with_shift(kept[which % 5].confirmed, chosen)

  still_below = below_minimum.left_after([chosen])
  next = propose(open.left_after([chosen]), still_below, kept)
  [was, now] = [copy kept, copy next].map(plan => {
    proposed = plan.flat_map(it => copy it.proposed)
    (-still_below.left_after(proposed).total(), total_hours(proposed))
  }) else never

  expect next == kept or now > was
}

// One person's two offers, which meet at `noon` or leave an hour between them. They have also
// withdrawn a third, which may have left some hours on record.
data SplitDay { noon: Small, has_break: Bool, early: Wish, late: Wish, worked: Stretch? }

fn SplitDay.as_rows(self, name: Str) -> List<OfferRow> {
  var offers = List<SavedOffer>()
  worked: List<Shift> = if @worked is some(stretch) { [stretch.as_shift()] } else { [] }
  halves = [(@early, 8, 9 + @noon), (@late, 9 + @noon + if @has_break { 1 } else { 0 }, 19)]
  for (wish, from, to) in halves {
    terms = any_hours(1 + wish.more_hours, from, to)
    confirmed = wish.confirmed.as_shift()
    fits = terms.allows([copy confirmed]) and not worked.any(it => it.span.overlaps(confirmed.span))
    offers.push(SavedOffer { date: saturday, terms, shifts: if fits { [confirmed] } else { [] } })
  }

  offers.push(SavedOffer {
    date: saturday,
    terms: any_hours(6, 8, 19),
    shifts: worked,
    is_withdrawn: true,
  })

  List.filled_by(3, it => OfferRow { id: "{name} {it}", volunteer_id: name, offer: offers[it] })
}

test "nobody with several offers is proposed two jobs at once" (
  ann: SplitDay,
  bo: SplitDay,
  places: List<Stretch>,
) {
  rows = ann.as_rows("ann") + bo.as_rows("bo")
  earlier = [ann.early, ann.late, bo.early, bo.late].map(wish => wish.proposed.as_shift())
  standing = rows.filter(row => not row.offer.is_withdrawn)
  offers = List.filled_by(4, it => VolunteerDay(standing[it], rows).assignment([earlier[it]]))

  // The grill is always short, so that every offer is wanted.
  open = places.map(it => it.as_shift()) + [shift("grill", 8, 19), shift("grill", 8, 19)]
  plan = propose(headcounts.count(open), Headcounts {}, offers)
  for name in ["ann", "bo"] {
    theirs = rows.filter(row => row.volunteer_id == name).flat_map(row => copy row.offer.shifts)
      + plan.filter(it => it.offer_id.starts_with(name)).flat_map(it => copy it.proposed)
    for hour in 0..24 { expect jobs_at(theirs, hour).size <= 1 }
  }
}

// Each offer is made by loosening one of the shifts, so a plan that fills them exists, but only
// just.
fn tight_day(seed: u64, size: Int) -> (List<Shift>, List<Assignment>) {
  var dice = random.new(seed), shifts = List<Shift>(), offers = List<Assignment>()
  for _ in 0..size {
    (job, length, from) = (dice.below(5), 2 + dice.below(3), 6 + dice.below(10))
    shifts.push(shift("{job}", from, from + length))
    disliked = (job + 1 + dice.below(4)) % 5
    offers.push(offered(any_hours(length, from - dice.below(5), from + length + dice.below(5), [
      "{disliked}",
    ])))
  }

  (shifts, offers)
}

test "a busy day with no hour to spare is at least 97% covered" {
  set_time_limit(120s)
  (shifts, offers) = tight_day(each(1, 2, 3), each(15, 60))
  covered = proposals(shifts, offers).sum(it => total_hours(it))
  expect covered * 100 >= total_hours(shifts) * 97
}

test "a day with only just enough people for its minimums gets at least 97% of those" {
  set_time_limit(120s)
  (below_minimum, offers) = tight_day(each(1, 2, 3), each(15, 60))
  others = List.filled_by(10, it => shift("{it % 5}", 2, 23))
  proposed =
    proposals(below_minimum + others, offers, below_minimum: below_minimum).flat_map(it => copy it)
  expect headcounts.count(below_minimum).left_after(proposed).total() * 100
    <= total_hours(below_minimum) * 3
}
