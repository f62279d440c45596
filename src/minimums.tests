// Scenes in which a job can't run with fewer than its minimum.
import test_tabs { css }
import server/scenarios { becomes_true, kill, start }
import ../share/terms { Shift, any_hours, shift }
import ./account { joined }
import ./club {
  TestBooth, first_offer, offer, open_booth, skip_to_saturday, sunday, two_for_three_places,
}
import ./days
import ./main { play }

with scenarios

// ## Proposals

test "the till gets someone before the grill gets a second, until the minimums change"
    with test_tabs {
  play(() => {
    (booth, _, _) = two_for_three_places()
    expect booth.proposed_shifts() == [shift(booth.till, 8, 11), shift(booth.grill, 8, 11)]
    expect booth.organizer.open_tab("/plan").texts(css(".minimums dd")) == ["0"]

    booth.set_minimum(booth.grill, 2)
    booth.set_minimum(booth.till, 0)
    kill()
    start([])
    expect booth.proposed_shifts() == [shift(booth.grill, 8, 11), shift(booth.grill, 8, 11)]
    tab = booth.organizer.open_tab("/plan")
    expect tab.texts(css(".gap .badge")) == ["Till"] and not tab.screen().contains("Can't run")
  })
}

test "a minimum changes what's proposed, but not what can be confirmed" {
  play(() => {
    (booth, ann) = (open_booth(), joined("Ann"))
    booth.need(booth.grill, 8, 11, 1)
    booth.need(booth.till, 13, 14, 1)
    offer(ann, any_hours(3, 8, 14))
    expect booth.proposed_shifts() == [shift(booth.grill, 8, 11)]
    booth.set_minimum(booth.till, 1)
    expect booth.proposed_shifts() == [shift(booth.till, 13, 14)]

    booth.assign(ann, shift(booth.grill, 8, 11))
    expect booth.hours_below_minimum() == 1
    booth.set_minimum(booth.till, 2)
    expect first_offer(ann).shifts == [shift(booth.grill, 8, 11)]
      and booth.proposed_shifts().is_empty()
  })
}

test "two people are spread over the day, and confirming either leaves the other" {
  play(() => {
    booth = open_booth()
    booth.need(booth.grill, 8, 14, 2)
    booth.set_minimum(booth.grill, 1)
    for name in ["Ann", "Bo"] { offer(joined(name), any_hours(3, 8, 14)) }
    expect booth.proposed_shifts().sorted_by(it => it.span.from)
      == [shift(booth.grill, 8, 11), shift(booth.grill, 11, 14)]

    (proposals, first) = (booth.proposals(), each(0, 1))
    booth.confirm([proposals[first]])
    expect booth.proposals() == [proposals[1 - first]]
    expect booth.day_plan().gaps.map(
      gap => (Shift { job_id: gap.job_id, span: gap.span }, gap.people, gap.people_below_minimum)
    ) == [(shift(booth.grill, 8, 14), 1, 0)]
  })
}

// ## What people see

// The grill's minimum is 2. It needs three people at 8, two at 9 and one at 10, and has two, one
// and one.
fn thinning_grill() -> TestBooth {
  booth = open_booth()
  booth.set_minimum(booth.grill, 2)
  for (hour, people) in [(8, 3), (9, 2), (10, 1)] {
    booth.need(booth.grill, hour, hour + 1, people)
  }

  offer(joined("Ann"), any_hours(3, 8, 11))
  offer(joined("Bo"), any_hours(1, 8, 9))
  booth.confirm_all()
  booth
}

test "the plan totals, charts and lists first the hours that are below a minimum" with test_tabs {
  play(() => {
    booth = thinning_grill()
    tab = booth.organizer.open_tab("/plan")
    expect tab.texts(css(".stats dd")) == ["6", "4", "0", "2", "1"]
    expect tab.count(css(".cell.short")) == 2 and tab.count(css(".cell .missing")) == 1
    expect tab.texts(css(".cell.below-minimum")) == ["!"]
    expect tab.attribute(css(".cell.below-minimum"), "aria-label")
      == "Grill at 9 am needs 2: 1 confirmed, 0 proposed. Can't run: 1 below the minimum"
    expect tab.texts(css(".gap h3")) == ["9 am to 10 am", "8 am to 9 am"]
    expect tab.texts(css(".gap:first-child .below-minimum")) == ["! Can't run: 1 below the minimum"]
    expect tab.count(css(".gap .below-minimum")) == 1

    skip_to_saturday(10)
    expect becomes_true(15s, () => tab.texts(css(".minimums dd")) == ["0"])
    expect tab.count(css(".below-minimum")) == 0
  })
}

test "a gap says that its job can't run even if nobody has offered" with test_tabs {
  play(() => {
    booth = open_booth()
    booth.need(booth.till, 8, 11, 3)
    booth.set_minimum(booth.till, 2)
    tab = booth.organizer.open_tab("/plan")
    expect tab.texts(css(".minimums dd")) == ["6"]
    expect tab.texts(css(".gap .danger")) == ["3 short", "! Can't run: 2 below the minimum"]
  })
}

test "a member sees just the hours in which a job can't run, and no names" with test_tabs {
  play(() => {
    (_, cy) = (thinning_grill(), joined("Cy"))
    tab = cy.open_tab("/")
    expect tab.texts(css("li.below-minimum small")) == ["9a"] and tab.count(css("li .alarm")) == 1
    expect tab.texts(css("p.below-minimum"))
      == ["! Grill can't run from 9 am to 10 am without more help."]
    expect not tab.screen().words().list().any(word => word == "Ann" or word == "Bo")
  })
}

test "an hour is marked until someone is confirmed for it, or it's over" with test_tabs {
  play(() => {
    (booth, ann) = (open_booth(), joined("Ann"))
    booth.need(booth.grill, 8, 9, 1)
    booth.need(booth.till, 8, 14, 2)
    offer(ann, any_hours(2, 10, 12))
    tab = ann.open_tab("/")
    expect tab.count(css(".below-minimum")) == 0

    booth.set_minimum(booth.grill, 5)
    booth.set_minimum(booth.till, 1)
    expect becomes_true(15s, () => tab.count(css("li.below-minimum")) == 6)
    booth.confirm_all()
    tab.reload()
    expect tab.texts(css("p.below-minimum")) == [
      "! Grill can't run from 8 am to 9 am without more help.",
      "! Till can't run from 8 am to 10 am or noon to 2 pm without more help.",
    ]

    skip_to_saturday(10)
    left = "! Till can't run from noon to 2 pm without more help."
    expect becomes_true(15s, () => tab.texts(css("p.below-minimum")) == [left])
    expect tab.texts(css("li.below-minimum small")) == ["12p", "1p"]
  })
}

test "a minimum applies to every day" {
  play(() => {
    booth = open_booth()
    booth.need(booth.till, 8, 11, 3)
    booth.organizer.send(Server.days.add(sunday, booth.day().open, booth.day().date))
    booth.set_minimum(booth.till, 2)
    expect booth.organizer.send(Server.days.list()).map(day => day.places_below_minimum.total())
      == [6, 6]
  })
}
