// These tests break each rule in `State.rules` on purpose. The mutations never do, so nothing else
// would notice if a rule were weakened or removed.
import ./club { saturday }

// Returns whether the rules let `user_id` make this edit.
fn is_allowed(user_id: Str, role: Int = 0, make_edit: fn(edit State)) -> Bool {
  before = State {}
  var after = copy before, tx = saved_state.fake_tx(user_id, Moment.epoch(), role)
  make_edit(edit after)
  saved_state.run_rules(before, after, edit tx)
  tx.broken_rule is none
}

test "only an organizer can set someone else's name" {
  expect is_allowed("ann", current => current.names.put("ann", "Ann"))
  expect not is_allowed("bo", current => current.names.put("ann", "Ann"))
  expect is_allowed("bo", Role.organizer.rank(), current => current.names.put("ann", "Ann"))
}

test "only an organizer can set up the booth" {
  grill = SavedJob { name: "Grill" }
  expect is_allowed("olga", Role.organizer.rank(), current => current.jobs.put("grill", grill))
  expect not is_allowed("ann", current => current.jobs.put("grill", grill))
  expect not is_allowed("ann", current => current.days.put(saturday, SavedDay {
    open: Span { from: 8, to: 9 },
    needs: Headcounts {},
  }))

  expect not is_allowed("ann", current => {
    current.booth = Booth { name: "Ann's", directions: "", time_zone: "UTC" }
  })
}
