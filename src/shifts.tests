import tasks
import test_tabs { css }
import server/scenarios { TestClient, checkpoint, move_clock, wait }
import ../share/terms { any_hours, shift }
import ./account { joined }
import ./club {
  TestBooth, change_offer, first_offer, offer, open_booth, saturday, skip_to_saturday, was_told,
  withdraw_offer,
}
import ./main { play }
import ./offers
import ./people { invited }

with scenarios

test "a member only sees a shift once it's confirmed, and a better offer doesn't move it" {
  play(() => {
    (booth, ann, bo) = (open_booth(), joined("Ann"), joined("Bo"))
    booth.need(booth.till, 8, 11, 1)
    booth.need(booth.grill, 8, 10, 1)
    offer(ann, any_hours(3, 8, 14))
    expect first_offer(ann).shifts.is_empty()
    booth.confirm_all()

    // Every hour would be covered if Ann moved to the grill.
    offer(bo, any_hours(3, 8, 11, [booth.grill]))
    expect first_offer(ann).shifts == [shift(booth.till, 8, 11)]
    expect booth.proposals().is_empty()

    canceling = Server.shifts.cancel(first_offer(ann).id, shift(booth.till, 8, 11))
    expect ann.send(canceling) fails e and e.kind is :forbidden
    booth.organizer.send(canceling)
    expect booth.proposals().sum(it => it.shift.span.length()) == 5
    expect booth.organizer.send(canceling) fails e
      and e.message == "That shift has already been changed or canceled."
  })
}

test "an old screen can't confirm an offer that has been changed or withdrawn" {
  play(() => {
    (booth, ann, bo) = (open_booth(), joined("Ann"), joined("Bo"))
    booth.need(booth.till, 8, 10, 2)
    offer(ann, any_hours(2, 8, 14))
    offer(bo, any_hours(2, 8, 14))
    old_screen = booth.proposals()

    change_offer(bo, Terms { ..any_hours(2, 8, 14), note: "Only if you're desperate" })
    expect booth.confirm(old_screen) fails e and e.message.starts_with("Bo has just changed")
    withdraw_offer(bo)
    offer(bo, any_hours(2, 8, 14))
    expect booth.confirm(old_screen) fails e
      and e.message.starts_with("Bo's offer has been withdrawn")
    expect first_offer(ann).shifts.is_empty()
  })
}

test "a shift that's chosen by hand has to keep the rules too" {
  play(() => {
    (booth, ann) = (open_booth(), joined("Ann"))
    booth.need(booth.till, 8, 12, 2)
    booth.need(booth.grill, 8, 14, 1)
    offer(ann, any_hours(2, 9, 14, [booth.grill]))
    for beyond in [shift(booth.till, 8, 10), shift(booth.till, 9, 12), shift(booth.grill, 9, 10)] {
      expect booth.assign(ann, beyond) fails e
        and e.message.starts_with("That goes beyond what Ann offered.")
    }

    expect booth.assign(ann, shift(booth.till, 11, 13)) fails e
      and e.message == "Till doesn't need anyone else for all of 11 am to 1 pm."
    booth.assign(ann, shift(booth.till, 10, 11))
    expect booth.assign(ann, shift(booth.till, 10, 11)) fails e
      and e.message == "Ann already has a shift then."
    expect change_offer(ann, any_hours(2, 11, 14)) fails e
      and e.message.starts_with("Your confirmed shifts wouldn't fit")

    skip_to_saturday(10)
    expect booth.assign(ann, shift(booth.till, 9, 10)) fails e
      and e.message == "Some of those hours are already over."
    expect booth.proposed_shifts() == [shift(booth.till, 11, 12)]
  })
}

test "withdrawing gives up the hours to come, and never a shift that wasn't seen" {
  play(() => {
    (booth, ann) = (open_booth(), joined("Ann"))
    booth.need(booth.till, 8, 11, 1)
    offer(ann, any_hours(3, 8, 14))
    old_screen = first_offer(ann)
    booth.confirm_all()
    expect ann.send(Server.offers.withdraw(Seen.of(old_screen))) fails e
      and e.code == "changed_elsewhere"

    skip_to_saturday(9)
    withdraw_offer(ann)
    expect first_offer(ann).shifts == [shift(booth.till, 8, 9)]
    expect booth.day().open_places.total() == 2 and booth.proposals().is_empty()
  })
}

test "canceling a shift that's under way doesn't put its worked hours on offer again" {
  play(() => {
    (booth, ann) = (open_booth(), joined("Ann"))
    booth.need(booth.till, 8, 14, 1)
    offer(ann, any_hours(3, 8, 14))
    booth.assign(ann, shift(booth.till, 8, 11))
    skip_to_saturday(10)
    booth.organizer.send(Server.shifts.cancel(first_offer(ann).id, shift(booth.till, 8, 11)))
    expect booth.proposed_shifts() == [shift(booth.till, 10, 11)]
    expect first_offer(ann).shifts == [shift(booth.till, 8, 10)]
  })
}

// Ann offers any three hours, and is confirmed at the grill from 8 to 11. It's now this many
// minutes after 10, and her mail so far has come.
fn ann_at_the_grill(minutes: Int) -> (TestBooth, TestClient) {
  (booth, ann, since) = (open_booth(), joined("Ann"), checkpoint())
  booth.need(booth.grill, 8, 14, 1)
  offer(ann, any_hours(3, 8, 14))
  booth.assign(ann, shift(booth.grill, 8, 11))
  expect was_told("Ann", since, "You're confirmed")
  skip_to_saturday(10)
  move_clock(1m * minutes)
  (booth, ann)
}

test "saying that someone didn't come asks first, and backing out changes nothing" with test_tabs {
  play(() => {
    (booth, _) = ann_at_the_grill(65)
    (tab, since) = (booth.organizer.open_tab("/plan"), checkpoint())
    tab.click("Ann")
    tab.click("Didn't come, 8 am to 11 am")
    expect booth.roster_hours() == 3
    expect tab.is_visible("Ann didn't come to Grill from 8 am to 11 am?")
    expect tab.is_visible(
      "This can't be undone. Those hours leave the roster, and go back on offer."
    )
    if each(true, false) { tab.click("Cancel") } else { tab.press("escape") }
    wait(30s)
    expect booth.roster_hours() == 3 and booth.proposals().is_empty()
    expect since.outgoing_calls("MAIL").is_empty()

    tab.click("Didn't come, 8 am to 11 am")
    tab.click("Remove the shift")
    expect booth.roster_hours() == 0
    expect booth.proposed_shifts() == [shift(booth.grill, 11, 14)]
    expect was_told("Ann", since, "You're no longer down for Grill from 8 am to 11 am")
  })
}

test "accepting removes no more than the question named" with test_tabs {
  play(() => {
    (booth, ann) = (open_booth(), joined("Ann"))
    booth.need(booth.grill, 8, 14, 1)
    offer(ann, any_hours(3, 8, 14))
    booth.assign(ann, shift(booth.grill, 8, 10))
    skip_to_saturday(10)
    tab = booth.organizer.open_tab("/plan")
    tab.click("Ann")
    tab.click("Didn't come, 8 am to 10 am")
    booth.assign(ann, shift(booth.grill, 10, 11))
    move_clock(1h)
    wait(15s)
    expect tab.texts(css("dialog li p")) == ["8 am to 11 am"]
    tab.click("Remove the shift")
    expect tab.has_text(css("body"), "That shift has already been changed or canceled.")
    expect booth.roster_hours() == 3
  })
}

test "the question doesn't say that a withdrawn offer's hours go back on offer" with test_tabs {
  play(() => {
    (booth, ann) = ann_at_the_grill(65)
    withdraw_offer(ann)
    tab = booth.organizer.open_tab("/plan")
    tab.click("Ann")
    tab.click("Didn't come, 8 am to 11 am")
    expect tab.has_text(css("body"), "Those hours leave the roster, and the offer stays withdrawn.")
    tab.click("Remove the shift")
    expect booth.roster_hours() == 0 and booth.proposals().is_empty()
  })
}

test "a cancel that arrives once the shift is over is refused" with test_tabs {
  play(() => {
    (booth, ann) = ann_at_the_grill(55)
    (tab, since) = (booth.organizer.open_tab("/plan"), checkpoint())
    tab.click("Ann")
    is_late = each(false, true)
    tab.set_network(:late_request(2s))
    tab.click("Cancel shift, 8 am to 11 am")
    if is_late { move_clock(10m) }
    wait(30s)
    expect first_offer(ann).shifts == [shift(booth.grill, 8, if is_late { 11 } else { 10 })]
    if is_late {
      expect tab.has_text(css("body"), "That shift is over, so it can't be canceled.")
      expect booth.roster_hours() == 3 and since.outgoing_calls("MAIL").is_empty()
    }
  })
}

test "two organizers race to fill the last place, and only one of them does" {
  play(() => {
    (booth, (olga, _), ann, bo) =
      (open_booth(), invited("olga", :organizer), joined("Ann"), joined("Bo"))
    booth.need(booth.till, 8, 10, 1)
    offer(ann, any_hours(2, 8, 14))
    offer(bo, any_hours(2, 8, 14))
    racing = [(copy booth.organizer, first_offer(ann)), (olga, first_offer(bo))].map(
      ((organizer, offered)) => {
        proposal = Proposal {
          offer_id: offered.id,
          terms: offered.terms,
          shift: shift(booth.till, 8, 10),
        }

        organizer.new_call(Server.shifts.confirm(saturday, Seen.of([proposal])))
      }
    )

    replies = simulate(only: [], () => tasks.map_index(2, index => racing[index].send()))
    expect replies.map(reply => Int(reply.status())).sorted() == [200, 400]
    expect first_offer(ann).shifts.size + first_offer(bo).shifts.size == 1
  })
}

test "a confirmation is saved once, even if the server crashes or its disk fails" {
  set_time_limit(120s)
  play(() => {
    (booth, ann) = (open_booth(), joined("Ann"))
    booth.need(booth.till, 8, 10, 2)
    offer(ann, any_hours(4, 8, 14))
    same_call = booth.organizer.with_header("idempotency-key", "confirm-all")
    confirming = Server.shifts.confirm(saturday, Seen.of(booth.proposals()))
    _ = simulate(() => same_call.post_call(confirming))
    same_call.send(confirming)
    expect first_offer(ann).shifts == [shift(booth.till, 8, 10)]
  })
}
