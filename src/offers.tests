import test_tabs { css }
import server/scenarios { becomes_true, kill, start, stored_rows, wait }
import ../share/terms { any_hours, shift }
import ./account { joined }
import ./club {
  change_offer, first_offer, offer, open_booth, saturday, skip_to_saturday, sunday, withdraw_offer,
}
import ./main { play }

with scenarios

test "a member makes, changes and withdraws an offer" {
  play(() => {
    (booth, ann) = (open_booth(), joined("Ann"))
    offer(ann, any_hours(3, 8, 14, [booth.grill, "no such job"]))
    expect first_offer(ann).terms == any_hours(3, 8, 14, [booth.grill])
    change_offer(ann, any_hours(2, 9, 12))
    was = first_offer(ann)
    expect was.terms == any_hours(2, 9, 12)

    withdraw_offer(ann)
    expect ann.send(Server.offers.mine()).is_empty()
    expect ann.send(Server.offers.change(was.id, Edit.of(was.terms, any_hours(3, 9, 12)))) fails e
      and e.message == "That offer has been withdrawn. Make a new one instead."
    offer(ann, any_hours(2, 9, 12))
  })
}

test "an offer has to be for hours that the booth is open, and that aren't over" {
  play(() => {
    (_, ann) = (open_booth(), joined("Ann"))
    expect ann.send(Server.offers.make(sunday, any_hours(1, 8, 9))) fails e
      and e.message == "The booth isn't open on Sunday, March 7."
    expect offer(ann, any_hours(1, 13, 15)) fails e
      and e.message == "The booth is only open from 8 am to 2 pm that day."
    skip_to_saturday(10)
    expect offer(ann, any_hours(1, 8, 10)) fails e and e.message == "Those hours are already over."
    offer(ann, any_hours(1, 10, 11))
  })
}

test "once a day is shortened, an offer keeps its hours but can't gain any outside the day" {
  play(() => {
    (booth, bo, cy) = (open_booth(), joined("Bo"), joined("Cy"))
    offer(bo, any_hours(1, 12, 13))
    booth.change_hours(8, 12)
    change_offer(bo, Terms { ..any_hours(1, 12, 13), note: "Bad knee" })
    change_offer(bo, any_hours(3, 10, 13))
    refusal = "The booth is only open from 8 am to noon that day."
    expect change_offer(bo, any_hours(4, 10, 14)) fails e and e.message == refusal
    expect offer(cy, any_hours(3, 10, 13)) fails e and e.message == refusal
    expect first_offer(bo).terms == any_hours(3, 10, 13)
  })
}

test "one person's offers may touch, but not overlap" {
  play(() => {
    (_, ann) = (open_booth(), joined("Ann"))
    offer(ann, any_hours(1, 10, 12))
    offer(ann, any_hours(1, 8, 10))
    refusal = "You've already offered 10 am to noon that day. Change that offer instead."
    expect offer(ann, any_hours(1, 11, 14)) fails e and e.message == refusal
    expect change_offer(ann, any_hours(1, 8, 11)) fails e and e.message == refusal
  })
}

test "nobody else can change an offer, not even an organizer" {
  play(() => {
    (booth, ann) = (open_booth(), joined("Ann"))
    offer(ann, any_hours(1, 8, 10))
    anns = first_offer(ann)
    for other in [joined("Bo"), copy booth.organizer] {
      expect other.send(Server.offers.mine()).is_empty()
      expect other.send(
        Server.offers.change(anns.id, Edit.of(anns.terms, any_hours(6, 8, 14)))
      ) fails e and e.kind is :not_found
      expect other.send(Server.offers.withdraw(Seen.of(anns))) fails e and e.kind is :not_found
    }
  })
}

test "an offer is saved once, even if it's sent again after the server is killed" {
  play(() => {
    (_, ann) = (open_booth(), joined("Ann"))
    same_call = ann.with_header("idempotency-key", "first-offer")
    offer(same_call, any_hours(3, 8, 14))
    kill()
    start([])
    offer(same_call, any_hours(3, 8, 14))
    expect ann.send(Server.offers.mine()).map(it => it.date) == [saturday]
  })
}

test "offering and withdrawing again and again doesn't fill the store, or lose what counts" {
  play(() => {
    (booth, ann) = (open_booth(), joined("Ann"))
    booth.need(booth.till, 8, 9, 1)
    offer(ann, any_hours(1, 8, 9))
    booth.confirm_all()
    skip_to_saturday(9)
    withdraw_offer(ann)
    offer(ann, any_hours(1, 9, 10))
    worked_and_standing = ann.send(Server.offers.mine())

    for _ in 0..30 {
      offer(ann, any_hours(1, 13, 14))
      ann.send(Server.offers.withdraw(Seen.of(ann.send(Server.offers.mine())[2])))
    }

    expect ann.send(Server.offers.mine()) == worked_and_standing

    // Those two, the one that has just been withdrawn, and the ten before it.
    expect stored_rows("offers").size == 13
  })
}

// ## Through the page

test "a member offers any three hours but never the grill, whatever the network does"
    with test_tabs {
  play(() => {
    (_, tab) = (open_booth(), joined("Ann").open_tab("/"))
    tab.click("Offer hours on Saturday, March 6")
    tab.click("Grill")
    expect tab.texts(css("output")) == ["Any 3 hours between 8 am and 2 pm, but never Grill"]
    tab.set_network(each(:ok, :lost_request(1), :lost_reply(1), :repeat(5s)))
    tab.click("Send offer")
    wait(45s)
    expect tab.texts(css(".offers p")) == ["Any 3 hours between 8 am and 2 pm, but never Grill"]
  })
}

test "a member corrects a mistake in their offer, and later withdraws it" with test_tabs {
  play(() => {
    (_, ann) = (open_booth(), joined("Ann"))
    offer(ann, any_hours(3, 8, 12))
    tab = ann.open_tab("/")
    tab.click("Change Saturday, 8 am to noon")
    tab.type("I'm free from", "noon")
    tab.click("Save")
    expect tab.has_text(css("dialog"), "The end has to be after the start.")
    tab.type("Until", "2 pm")
    tab.click("Save")
    expect tab.texts(css(".offers p")) == ["From noon to 2 pm"]

    tab.click("Withdraw Saturday, noon to 2 pm")
    tab.click("Withdraw it")
    expect tab.count(css(".offers li")) == 0
  })
}

test "a member adds a note to an offer that runs past closing, and is only proposed until then"
    with test_tabs {
  play(() => {
    (booth, ann) = (open_booth(), joined("Ann"))
    booth.need(booth.grill, 8, 14, 1)
    offer(ann, any_hours(6, 8, 14))
    booth.change_hours(8, 12)
    tab = ann.open_tab("/")
    tab.click("Change Saturday, 8 am to 2 pm")
    tab.type("Anything the organizers should know?", "Bad knee")
    tab.click("Till")
    tab.click("Save")
    expect first_offer(ann).terms == Terms { ..any_hours(6, 8, 14, [booth.till]), note: "Bad knee" }
    expect booth.proposed_shifts() == [shift(booth.grill, 8, 12)]

    booth.change_hours(8, 14)
    booth.need(booth.grill, 12, 14, 1)
    expect booth.proposed_shifts() == [shift(booth.grill, 8, 14)]
  })
}

test "a member sees their own shifts as they're confirmed, and what's left to fill" with test_tabs {
  play(() => {
    (booth, ann, bo) = (open_booth(), joined("Ann"), joined("Bo"))
    booth.need(booth.grill, 8, 12, 2)
    booth.need(booth.till, 10, 13, 1)
    offer(ann, any_hours(3, 8, 14))
    offer(bo, any_hours(1, 8, 14))
    tab = ann.open_tab("/")
    expect tab.count(css(".ticket")) == 0 and tab.is_visible("11 hours still to fill")

    booth.assign(bo, shift(booth.till, 12, 13))
    booth.assign(ann, shift(booth.grill, 9, 11))
    expect becomes_true(15s, () => tab.is_visible("2 hours in all. Thank you!"))
    expect tab.texts(css(".ticket p > *"))
      == ["Saturday, March 6", "9 am to 11 am", "Grill", "Flip pancakes"]
    expect tab.is_visible("Saturday, March 6 · 2 of 3 hours confirmed")
    expect tab.texts(css(".help-wanted b")) == ["2", "1", "2", "3", "✓", "✓"]
    expect tab.count(css(".pancake")) == 8 and tab.is_visible("8 hours still to fill")
  })
}

test "a member with only a keyboard can find out which jobs are short" with test_tabs {
  play(() => {
    booth = open_booth()
    booth.need(booth.grill, 9, 10, 2)
    booth.need(booth.till, 9, 10, 1)
    tab = joined("Ann").open_tab("/")
    tab.press_in("Offer hours on Saturday, March 6", "tab")
    expect becomes_true(2s, () => tab.is_visible("2 for Grill, 1 for Till"))

    // Nor is there any other tip on their screen that only a pointer can reach.
    expect tab.count(css("[data-tip]:not(a):not(button):not([tabindex='0'])")) == 0
  })
}
