// These tests break each rule in `State.rules` on purpose. The mutations never do, so nothing else
// would notice if a rule were weakened or removed.
import ../share/terms { any_hours, shift }
import ./club { saturday, sunday }

// The grill needs one person all day, and so does the till. Ann is confirmed at the grill from 8 to
// 10, Bo has an unused offer, and Cy has withdrawn. Each offer's id is its volunteer's.
fn sample_state() -> State {
  var sample = State {}, needs = headcounts.count([shift("grill", 8, 14), shift("till", 8, 14)])
  sample.days.put(saturday, SavedDay { open: Span { from: 8, to: 14 }, needs })
  sample.jobs.put("grill", SavedJob { name: "Grill" })
  sample.jobs.put("till", SavedJob { name: "Till" })
  put(edit sample, "ann", offer_with([shift("grill", 8, 10)]))
  put(edit sample, "bo", offer_with([]))
  put(edit sample, "cy", offer_with([]).withdrawn(0))
  sample
}

fn offer_with(shifts: List<Shift>, most_hours: Int = 3) -> SavedOffer {
  SavedOffer { date: saturday, terms: any_hours(most_hours, 8, 14), shifts }
}

fn put(edit db: State, volunteer: Str, offer: SavedOffer) {
  db.offers.put(volunteer, Private(volunteer, offer))
}

// Returns the rule that `user_id` would break by making this edit. Olga is the organizer.
fn broken_by(user_id: Str, before: State = sample_state(), make_edit: fn(edit State)) -> Text? {
  role = if user_id == "olga" { Role.organizer } else { Role.member }
  var after = copy before, tx = saved_state.fake_tx(user_id, Moment.epoch(), role.rank())
  make_edit(edit after)
  saved_state.run_rules(before, after, edit tx)
  tx.broken_rule.map(rule => "{rule.text()}")
}

test "only an organizer can set someone else's name" {
  expect broken_by(each("ann", "olga"), db => db.names.put("ann", "Ann")) is none
  expect broken_by("bo", db => db.names.put("ann", "Ann")) is not none
}

test "only an organizer can set up the booth" {
  grill = each(SavedJob { name: "Griddle" }, SavedJob { name: "Grill", minimum: 1 })
  booth = Booth { name: "Ann's", directions: "", time_zone: "UTC" }
  expect broken_by("olga", db => db.jobs.put("grill", grill)) is none
  expect broken_by("ann", db => db.jobs.put("grill", grill)) is not none
  expect broken_by("ann", db => db.removed_jobs.put("sink", ["sink"])) is not none
  expect broken_by("ann", db => db.days.remove(saturday)) is not none
  expect broken_by("ann", db => { db.booth = booth }) is not none
}

test "only the volunteer can make, change or extend an offer" {
  rule = "only the volunteer can make, change or extend an offer"
  longer = offer_with([], most_hours: 4)
  expect broken_by("bo", db => put(edit db, "bo", longer)) is none
  expect broken_by(each("ann", "olga"), db => put(edit db, each("bo", "di"), longer)) == rule
  expect broken_by("olga", db => db.offers.put("bo", Private("olga", offer_with([])))) == rule
}

test "a new offer never moves a confirmed shift, even if it's an organizer's" {
  moved = offer_with(each([], [shift("grill", 9, 11)], [shift("till", 8, 10)]))
  expect broken_by("olga", db => put(edit db, "ann", moved)) is none
  broken = broken_by("olga", db => {
    put(edit db, "olga", offer_with([]))
    put(edit db, "ann", moved)
  })

  expect broken == "a new or changed offer never moves a confirmed shift"
}

test "an offer can't take its confirmed shifts to another day, though an unused one may move" {
  var before = sample_state()
  before.days.put(sunday, before.days.get(saturday) else never)
  on_sunday = SavedOffer { ..offer_with([shift("grill", 8, 10)]), date: sunday }
  expect broken_by(
    "ann",
    before: each(sample_state(), copy before),
    db => put(edit db, "ann", on_sunday),
  ) == "a new or changed offer never moves a confirmed shift"

  unused = SavedOffer { ..on_sunday, shifts: [] }
  expect broken_by("bo", before: before, db => put(edit db, "bo", unused)) is none
}

test "a member can't move a request to another day, or say yes to it there" {
  asked = SavedOffer { ..offer_with([]), request: shift("till", 8, 9) }
  var before = sample_state()
  before.days.put(sunday, before.days.get(saturday) else never)
  put(edit before, "bo", asked)

  moved = SavedOffer { ..asked, date: sunday }
  expect broken_by("bo", before: before, db => put(edit db, "bo", moved))
    == "only an organizer can ask for extra hours"
  expect broken_by("bo", before: before, db => put(edit db, "bo", moved.accepted()))
    == "only an organizer can confirm a shift"
}

test "a member can only cancel a shift by withdrawing their own offer" {
  rule = "a member can only cancel a shift by withdrawing their own offer"
  withdrawn = offer_with([]).withdrawn(0)
  expect broken_by("ann", db => put(edit db, "ann", withdrawn)) is none
  expect broken_by("bo", db => put(edit db, "ann", withdrawn)) == rule
  expect broken_by("ann", db => put(edit db, "ann", offer_with([]))) == rule
  expect broken_by("ann", db => db.offers.remove("ann")) == rule
}

test "only an organizer can confirm a shift" {
  confirmed = offer_with([shift("till", 8, 10)])
  expect broken_by("olga", db => put(edit db, "bo", confirmed)) is none
  who = each("bo", "di")
  expect broken_by(who, db => put(edit db, who, confirmed))
    == "only an organizer can confirm a shift"
}

test "a withdrawn offer can't be confirmed or brought back" {
  confirmed = SavedOffer { ..offer_with([shift("till", 8, 10)]), is_withdrawn: true }
  expect broken_by("olga", db => put(edit db, "cy", each(confirmed, offer_with([]))))
    == "a withdrawn offer can't be confirmed or brought back"
}

test "an offer can't gain a shift in the change that withdraws it" {
  rule = "a withdrawn offer can't be confirmed or brought back"
  confirmed = SavedOffer { ..offer_with([shift("till", 8, 10)]), is_withdrawn: true }
  expect broken_by("olga", db => put(edit db, each("ann", "bo"), confirmed)) == rule

  asked = SavedOffer { ..offer_with([]), request: shift("till", 8, 10) }
  var before = sample_state()
  put(edit before, "bo", asked)
  expect broken_by("bo", before: before, db => put(edit db, "bo", confirmed)) == rule
}

test "nobody can add an offer while they have more than ten that came to nothing" {
  (count, rule) = each((10, none), (11, some("nobody can pile up withdrawn offers")))
  var before = sample_state()
  for id in 0..count {
    before.offers.put("{id}", Private("di", offer_with([]).withdrawn(0)))
  }

  expect broken_by("di", before: before, db => put(edit db, "di", offer_with([]))) == rule
  expect broken_by("ed", before: before, db => put(edit db, "ed", offer_with([]))) is none
}

test "nobody is confirmed for a job that's full" {
  expect broken_by("olga", db => put(edit db, "bo", offer_with([shift("grill", 10, 12)]))) is none
  expect broken_by("olga", db => put(edit db, "bo", offer_with([shift("grill", 9, 12)])))
    == "nobody is confirmed for a job that's full"
}

test "nobody has two jobs at once, even from two offers" {
  (from, rule) = each((9, some("nobody has two jobs at once")), (10, none))
  second = Private("ann", offer_with([shift("till", from, 11)]))
  var before = sample_state()
  put(edit before, "ann", offer_with([shift("grill", 8, 10)]).withdrawn(10))
  before.offers.put("second", Private("ann", offer_with([])))
  expect broken_by("olga", before: before, db => db.offers.put("second", second)) == rule
}

test "one person's offers can't overlap, unless one is withdrawn or for another day" {
  rule = "one person's offers can't overlap"
  var before = sample_state()
  before.days.put(sunday, before.days.get(saturday) else never)
  put(edit before, "bo", SavedOffer { date: saturday, terms: any_hours(2, 8, 10) })
  (who, date, from, broken) = each<(Str, time.Date, Int, Str?)>(
    ("bo", saturday, 9, some(rule)),
    ("bo", saturday, 10, none),
    ("bo", sunday, 9, none),
    ("cy", saturday, 9, none),
  )

  second = Private(who, SavedOffer { date, terms: any_hours(2, from, 12) })
  expect broken_by(who, before: before, db => db.offers.put("second", second)) == broken
}

test "an offer can't be stretched over the same person's next" {
  var before = sample_state()
  put(edit before, "bo", SavedOffer { date: saturday, terms: any_hours(2, 8, 10) })
  before.offers.put("next", Private("bo", SavedOffer {
    date: saturday,
    terms: any_hours(1, 13, 14),
  }))

  expect broken_by("bo", before: before, db => put(edit db, "bo", offer_with([])))
    == "one person's offers can't overlap"
}

test "a member can't ask themselves for extra hours, or take more than they were asked for" {
  asked = SavedOffer { ..offer_with([]), request: shift("till", 8, 9) }
  expect broken_by("bo", db => put(edit db, "bo", asked))
    == "only an organizer can ask for extra hours"

  var before = sample_state()
  put(edit before, "bo", asked)
  expect broken_by("bo", before: before, db => put(edit db, "bo", asked.accepted())) is none
  expect broken_by("bo", before: before, db => put(edit db, "bo", offer_with([
    shift("till", 8, 10),
  ]))) == "only an organizer can confirm a shift"
}

fn set_hours(edit db: State, from: Int, to: Int) {
  _ = db.days.update(saturday, day => { day.open = Span { from, to } })
}

const only_while_open = "the booth is open on an offer's day, and during its shifts"

test "a day can't be shortened from under a confirmed shift" {
  expect broken_by("olga", db => set_hours(edit db, 8, 10)) is none
  (from, to) = each((9, 14), (8, 9))
  expect broken_by("olga", db => set_hours(edit db, from, to)) == only_while_open
}

test "a day can only be removed along with all of its offers" {
  (kept, rule) = each(("ann", some(only_while_open)), ("bo", some(only_while_open)), ("", none))
  broken = broken_by("olga", db => {
    db.days.remove(saturday)
    for id in ["ann", "bo", "cy"] {
      if id != kept { db.offers.remove(id) }
    }
  })

  expect broken == rule
}

test "nobody can offer a day, or be confirmed for an hour, when the booth is closed" {
  on_sunday = SavedOffer { ..offer_with([]), date: sunday }
  expect broken_by("di", db => put(edit db, "di", on_sunday)) == only_while_open

  var before = sample_state()
  set_hours(edit before, 8, 11)
  confirmed = offer_with([shift("till", 10, 12)])
  expect broken_by("olga", before: before, db => put(edit db, "bo", confirmed)) == only_while_open
}

test "a job can't be removed from under a confirmed shift, or confirmed once it's gone" {
  rule = "every confirmed shift is at one of the booth's jobs"
  expect broken_by("olga", db => db.jobs.remove("grill")) == rule
  expect broken_by("olga", db => db.jobs.remove("till")) is none

  var before = sample_state()
  before.jobs.remove("till")
  confirmed = offer_with([shift("till", 8, 10)])
  expect broken_by("olga", before: before, db => put(edit db, "bo", confirmed)) == rule
}
