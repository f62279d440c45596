import test_tabs { css }
import server/scenarios
import ../share/booth { Booth }
import ../share/terms { any_hours }
import ./account { joined, signed_in }
import ./club { offer, open_booth, saturday, skip_to_saturday, sunday, was_told }
import ./main { play }
import ./offers

with scenarios

test "a day can start with another's needs, cut to its own hours" {
  play(() => {
    booth = open_booth()
    booth.need(booth.grill, 8, 12, 2)
    booth.organizer.send(Server.days.add(sunday, Span { from: 11, to: 16 }, saturday))
    expect booth.organizer.send(Server.days.list()).map(day => day.needs.total()) == [8, 2]
  })
}

test "nobody is needed while the booth is closed" {
  play(() => {
    booth = open_booth()
    booth.need(booth.grill, 8, 12, 2)
    booth.accept_cuts(9, 14, [])
    expect booth.day().needs.total() == 6
    expect booth.need(booth.grill, 8, 10, 1) fails e
      and e.message == "The booth is only open from 9 am to 2 pm that day."
  })
}

test "a day can't be added twice, or once it's over" {
  play(() => {
    (organizer, open) = (open_booth().organizer, Span { from: 8, to: 14 })
    expect organizer.send(Server.days.add(saturday, open, none)) fails e
      and e.message == "That day has already been added."
    yesterday = time.Date { year: 2027, month: 2, day: 28 }
    expect organizer.send(Server.days.add(yesterday, open, none)) fails e
      and e.message == "That day is already over."
  })
}

test "there are no days until the fair has a real time zone" {
  play(() => {
    organizer = signed_in("admin")
    nowhere = Booth { name: "Pancakes", directions: "", time_zone: "Mars/Olympus" }
    expect organizer.send(Server.fair.save_details(Edit.of(none, some(nowhere)))) fails e
      and e.message == "Choose a time zone from the list."
    expect organizer.send(Server.days.add(saturday, Span { from: 8, to: 14 }, none)) fails e
      and e.message == "Save the booth's name and time zone first."
  })
}

test "the booth's details can still be saved at their old address, but only by an organizer" {
  play(() => {
    (booth, ann) = (open_booth(), joined("Ann"))
    was = booth.organizer.send(Server.fair.details()) else never
    saving = Server.fair.describe(Edit.of(some(was), some(Booth { ..was, name: "Waffles" })))
    expect ann.send(saving) fails e and e.kind is :forbidden
    _ = booth.organizer.send(saving)
    expect ann.send(Server.fair.details())?.name == "Waffles"
  })
}

test "hours pass by the clock at the fair" {
  play(() => {
    booth = open_booth()
    (hour, first_open) = each((-1, 0), (10, 10), (23, 23), (24, 24))
    skip_to_saturday(hour)
    expect booth.day().first_open_hour == first_open
  })
}

test "an organizer adds a day, and fills in its needs by the stretch and by the hour"
    with test_tabs {
  play(() => {
    tab = open_booth().organizer.open_tab("/setup")
    tab.click("Add a day")
    tab.type("Date", "2027-03-07")
    tab.type("Work ends", "6 am")
    tab.click("Add")
    expect tab.has_text(css("dialog"), "The end has to be after the start.")
    tab.type("Work ends", "11 am")
    tab.click("Add")

    tab.type("From", "8 am")
    tab.click("Fill in these hours")
    for (cell, people) in [("Grill at 9 am", "3"), ("Grill at 10 am", ""), ("Till at 7 am", "1")] {
      tab.type(cell, people)
      tab.press("tab")
    }

    tab.reload()
    expect [7, 8, 9, 10].map(hour => tab.value("Grill at {hour} am")) == ["0", "2", "3", "0"]
    expect tab.is_visible("6 hours of help, from 7 am to 11 am")

    tab.type("Till at 8 am", "100")
    tab.press("tab")
    expect tab.has_text(css("body"), "Enter a number of people from 0 to 99.")
    tab.visit("/setup")
    expect tab.texts(css(".days .muted")) == ["0 hours of help needed", "6 hours of help needed"]
  })
}

test "no change to the setup drops a confirmed shift without a word" with test_tabs {
  play(() => {
    (booth, ann, since) = (open_booth(), joined("Ann"), scenarios.checkpoint())
    booth.need(booth.grill, 8, 11, 1)
    offer(ann, any_hours(3, 8, 14))
    old_screen = booth.day()
    booth.confirm_all()

    expect booth.accept_cuts(9, 14, []) fails e and e.code == "other_cuts"
    expect booth.remove_job(booth.grill) fails e
      and e.message.starts_with("That job has confirmed shifts.")
    expect booth.organizer.send(Server.days.remove(Seen.of(old_screen))) fails e
      and e.code == "changed_elsewhere"

    tab = booth.organizer.open_tab("/setup")
    tab.click("Remove Saturday, March 6")
    tab.click("Remove")
    expect was_told("Ann", since, "The booth won't open on Saturday, March 6 after all.")
    expect ann.send(Server.offers.mine()).is_empty()
  })
}

test "on a phone, a day's date and its hours have a line each" with test_tabs {
  play(() => {
    organizer = open_booth().organizer
    longest = time.Date { year: 2027, month: 9, day: 29 }
    organizer.send(Server.days.add(longest, Span { from: 0, to: 22 }, none))
    tab = organizer.open_tab("/setup")
    tab.resize(390, 800)
    expect tab.texts(css(".days a")) == ["Saturday, March 6", "Wednesday, September 29"]
    expect tab.texts(css(".days small")) == ["8 am to 2 pm", "midnight to 10 pm"]

    // Two lines of either would be at least 30 pixels high.
    times = tab.bounding_boxes(css(".days small"))
    for row, date in tab.bounding_boxes(css(".days a")) {
      expect date.height < 30.0 and times[row].height < 30.0
      expect times[row].y >= date.y + date.height
    }

    expect not tab.overflows_horizontally(css(".days"))
  })
}
