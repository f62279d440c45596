import test_tabs { css }
import server/scenarios { becomes_true }
import ../share/terms { any_hours, shift }
import ./account { joined, signed_in }
import ./club { first_offer, offer, open_booth, saturday, skip_to_saturday, sunday, withdraw_offer }
import ./main { play }

with scenarios

test "the plan is only for organizers, and points a new one to the setup" with test_tabs {
  play(() => {
    expect signed_in("admin").open_tab("/plan").is_visible("Set up the booth")
    ann = joined("Ann")
    expect not ann.open_tab("/").is_visible("Plan")
    expect ann.send(Server.plan.for_day(none)) fails e and e.kind is :forbidden
  })
}

test "the totals and both charts show what's confirmed, proposed and open" with test_tabs {
  play(() => {
    (booth, ann, bo) = (open_booth(), joined("Ann"), joined("Bo"))
    booth.need(booth.grill, 9, 12, 2)
    booth.need(booth.till, 11, 14, 1)
    offer(ann, any_hours(2, 8, 14))
    offer(bo, any_hours(4, 9, 13, [booth.till]))
    booth.assign(ann, shift(booth.grill, 10, 12))

    tab = booth.organizer.open_tab("/plan")
    expect tab.texts(css(".stats dd")) == ["9", "2", "3", "4"]
    expect tab.texts(css(".coverage .status")) == ["1 open", "3 open"]
    expect tab.count(css(".cell .confirmed")) == 2 and tab.count(css(".cell .proposed")) == 3
    expect tab.count(css(".cell .missing")) == 4
    expect tab.attribute(css(".hue-1 .cell.short:nth-child(2)"), "aria-label")
      == "Grill at 9 am needs 2: 0 confirmed, 1 proposed"
    expect tab.attribute(css(".shift.confirmed"), "style")?.contains("3 / 5") == true
    expect tab.attribute(css(".shift:not(.confirmed)"), "style")?.contains("2 / 5") == true
    expect tab.texts(css(".who small")) == ["2 of 2 hours", "3 of 4 hours"]

    tab.click(each("Confirm Bo", "Confirm 1 proposed shift"))
    expect tab.texts(css(".stats dd")) == ["9", "5", "0", "4"]
    expect first_offer(bo).shifts == [shift(booth.grill, 9, 12)]

    booth.need(booth.grill, 11, 12, 1)
    expect becomes_true(15s, () => tab.is_visible("1 spare"))
  })
}

test "an organizer is told if the offer was withdrawn while they were confirming it"
    with test_tabs {
  play(() => {
    (booth, ann) = (open_booth(), joined("Ann"))
    booth.need(booth.grill, 9, 12, 1)
    offer(ann, any_hours(3, 8, 14))
    tab = booth.organizer.open_tab("/plan")
    tab.set_network(:late_request(2s))
    tab.click(each("Confirm Ann", "Confirm 1 proposed shift"))
    withdraw_offer(ann)
    expect becomes_true(15s, () => tab.has_text(css("body"), "Ann's offer has been withdrawn"))
    expect booth.day().open_places.total() == 3
  })
}

test "confirming one proposal leaves the others as they were" {
  play(() => {
    booth = open_booth()
    booth.need(booth.grill, 8, 14, 2)
    booth.need(booth.till, 8, 14, 1)
    for name in ["Ann", "Bo", "Cy", "Di", "Ed"] { offer(joined(name), any_hours(2, 8, 14)) }
    proposals = booth.proposals()
    for position, proposal in proposals {
      booth.confirm([proposal])
      expect booth.proposals() == proposals[position + 1..]
    }
  })
}

test "an organizer chooses a shift by hand, cancels it, and withdraws the offer" with test_tabs {
  play(() => {
    (booth, ann) = (open_booth(), joined("Ann"))
    booth.need(booth.grill, 9, 12, 1)
    booth.need(booth.till, 12, 14, 1)
    offer(ann, any_hours(3, 8, 14))
    tab = booth.organizer.open_tab("/plan")
    tab.click("Ann")
    tab.type("Job", "Till")
    tab.type("Until", "2 pm")
    tab.click("Confirm this shift")
    expect tab.has_text(css("dialog"), "That goes beyond what Ann offered.")
    tab.type("From", "noon")
    tab.click("Confirm this shift")
    expect first_offer(ann).shifts == [shift(booth.till, 12, 14)]

    tab.click("Cancel shift, noon to 2 pm")
    expect first_offer(ann).shifts.is_empty()
    tab.click("Withdraw offer")
    tab.click("Withdraw it")
    expect booth.day_plan().offers.is_empty()
  })
}

test "an organizer cancels the rest of a shift, and then says that its volunteer never came"
    with test_tabs {
  play(() => {
    (booth, ann) = (open_booth(), joined("Ann"))
    booth.need(booth.grill, 9, 12, 1)
    offer(ann, any_hours(3, 8, 14))
    booth.confirm_all()
    skip_to_saturday(10)
    tab = booth.organizer.open_tab("/plan")
    tab.click("Ann")
    tab.click("Cancel shift, 9 am to noon")
    expect first_offer(ann).shifts == [shift(booth.grill, 9, 10)]
    tab.click("Didn't come, 9 am to 10 am")
    tab.click("Remove the shift")
    expect first_offer(ann).shifts.is_empty()
  })
}

test "the plan opens on the next day that isn't over, or else the last" {
  play(() => {
    booth = open_booth()
    booth.organizer.send(Server.days.add(sunday, booth.day().open, none))
    (hour, expected) = each((9, saturday), (25, sunday), (49, sunday))
    skip_to_saturday(hour)
    expect booth.organizer.send(Server.plan.for_day(none))?.day.date == expected
  })
}
