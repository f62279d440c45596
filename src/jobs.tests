import test_tabs { css }
import server/scenarios { anonymous, becomes_true, kill, start }
import ../share/terms { any_hours, shift }
import ./account { joined, signed_in }
import ./club { TestBooth, change_offer, offer, open_booth, withdraw_offer }
import ./main { play }
import ./fair

test "a new booth has no jobs, and only members can ask" with scenarios {
  play(() => {
    expect joined("ann").send(Server.jobs.list()).is_empty()
    expect anonymous().send(Server.jobs.list()) fails e and e.kind is :signed_out
  })
}

test "two jobs can't share a name, however it's typed" with scenarios {
  play(() => {
    booth = open_booth()
    expect booth.add_job(" grill") fails e and e.message == "There's already a job with that name."
  })
}

test "a removed job takes its needs with it, and frees its color" with scenarios {
  play(() => {
    booth = open_booth()
    booth.need(booth.grill, 8, 10, 2)
    booth.need(booth.till, 8, 9, 1)
    booth.remove_job(booth.grill)
    expect booth.day().needs.total() == 1
    expect booth.need(booth.grill, 8, 10, 2) fails e and e.message == "That job has been removed."

    _ = booth.add_job("Batter")
    expect booth.all_jobs().map(job => Int(job.hue)) == [2, 1]
  })
}

test "an organizer describes a new booth, and adds, edits and removes jobs"
    with scenarios, test_tabs {
  play(() => {
    organizer = signed_in("admin")
    tab = organizer.open_tab("/setup")
    tab.type("Time zone at the fair", "new york")
    tab.click("America/New_York")
    tab.click("Save details")
    expect organizer.send(Server.fair.details())?.time_zone == "America/New_York"

    tab.click("Add Grill")
    tab.click("Add a job")
    tab.type("Job", "Sirup")
    tab.click("Add")
    tab.click("Edit Sirup")
    tab.type("Job", "Syrup")
    tab.click("Save")
    expect tab.texts(css(".jobs .badge")) == ["Grill", "Syrup"]

    tab.click("Remove Grill")
    expect tab.has_text(css("dialog"), "under the same name, it stays ruled out")
    tab.click("Remove")
    expect tab.texts(css(".jobs .badge")) == ["Syrup"]
  })
}

// ## Minimums

fn minimums(booth: TestBooth) -> List<Int> { booth.all_jobs().map(job => Int(job.minimum)) }

test "an organizer gives a job a minimum of up to 99" with scenarios, test_tabs {
  play(() => {
    booth = open_booth()
    tab = booth.organizer.open_tab("/setup")
    tab.click("Edit Till")
    expect tab.value("Can't run with fewer than") == "0"
    tab.type("Can't run with fewer than", "100")
    tab.click("Save")
    expect tab.has_text(css("dialog"), "Enter a number of people from 0 to 99.")
    tab.type("Can't run with fewer than", "99")
    tab.click("Save")
    expect minimums(booth) == [0, 99]

    tab.click("Add a job")
    tab.type("Job", "Syrup")
    tab.type("Can't run with fewer than", "1")
    tab.click("Add")
    expect tab.texts(css(".minimum"))
      == ["Can't run with fewer than 99 people", "Can't run with fewer than 1 person"]
  })
}

test "the server refuses a minimum that's out of range, or that a member sends" with scenarios {
  play(() => {
    (booth, ann) = (open_booth(), joined("Ann"))
    (sender, minimum, status, saved) = each(
      (copy booth.organizer, 99, 200, 99),
      (copy booth.organizer, 100, 400, 0),
      (copy booth.organizer, -1, 400, 0),
      (ann, 1, 403, 0),
    )

    was = `{"name": "Till", "duties": "", "minimum": 0}`
    now = was.replace("0", "{minimum}")
    body = "\{\"id\": \"{booth.till}\", \"change\": \{\"was\": {was}, \"now\": {now}}}"
    expect sender.post("/_calls/jobs/change", body).status() == status
    expect minimums(booth) == [0, saved]
  })
}

test "a minimum outlasts a new name and a restart, but not the job's removal" with scenarios {
  play(() => {
    booth = open_booth()
    booth.set_minimum(booth.till, 1)
    booth.rename_job(booth.till, "Cashier")
    kill()
    start([])
    expect minimums(booth) == [0, 1]
    booth.remove_job(booth.till)
    _ = booth.add_job("Cashier")
    expect minimums(booth) == [0, 0]
  })
}

// ## Jobs that were ruled out

test "a job that's removed and added again is still ruled out, until its volunteer unticks it"
    with scenarios, test_tabs {
  play(() => {
    (booth, bo) = (open_booth(), joined("Bo"))
    booth.need(booth.grill, 8, 14, 1)
    offer(bo, any_hours(3, 8, 14, [booth.grill]))
    booth.remove_job(booth.grill)
    kill()
    start([])
    grill = booth.add_job(" grill")
    expect booth.all_jobs().map(job => Text(job.name)) == ["Till", " grill"]
    expect booth.day().needs.total() == 0

    booth.need(grill, 8, 11, 1)
    expect booth.proposals().is_empty()
    expect booth.day_plan().gaps.map(gap => gap.suggestions.size) == [0]
    expect booth.assign(bo, shift(grill, 8, 11)) fails e
      and e.message.starts_with("That goes beyond what Bo offered.")

    tab = bo.open_tab("/")
    tab.click("Change Saturday, 8 am to 2 pm")
    expect tab.is_checked("grill")
    tab.click("grill")
    tab.click("Save")
    expect booth.proposed_shifts() == [shift(grill, 8, 11)]
  })
}

test "a job stays ruled out by offers that are changed or sent while it's gone"
    with scenarios, test_tabs {
  play(() => {
    (booth, bo) = (open_booth(), joined("Bo"))
    offer(bo, any_hours(3, 8, 14, [booth.grill]))
    cys = joined("Cy").open_tab("/")
    cys.click("Offer hours on Saturday, March 6")
    cys.click("Grill")
    booth.remove_job(booth.grill)

    bos = bo.open_tab("/")
    bos.click("Change Saturday, 8 am to 2 pm")
    bos.type("To work up to", "2 hours")
    expect not bos.screen().contains("Grill")
    bos.click("Save")
    expect bos.texts(css(".offers p")) == ["Any 2 hours between 8 am and 2 pm"]
    cys.click("Send offer")
    expect cys.texts(css(".offers p")) == ["Any 3 hours between 8 am and 2 pm"]

    booth.need(booth.add_job("Grill"), 8, 11, 2)
    expect booth.proposals().is_empty()
    for (tab, hours) in [(bos, 2), (cys, 3)] {
      offered = "Any {hours} hours between 8 am and 2 pm, but never Grill"
      expect becomes_true(15s, () => tab.texts(css(".offers p")) == [offered])
    }
  })
}

test "a form that was opened while the job was gone doesn't untick it" with scenarios, test_tabs {
  play(() => {
    (booth, bo) = (open_booth(), joined("Bo"))
    offer(bo, any_hours(3, 8, 14, [booth.grill]))
    booth.remove_job(booth.grill)
    tab = bo.open_tab("/")
    tab.click("Change Saturday, 8 am to 2 pm")
    tab.click("Till")
    _ = booth.add_job("Grill")
    tab.click("Save")
    expect tab.texts(css(".offers p"))
      == ["Any 3 hours between 8 am and 2 pm, but never Till or Grill"]
  })
}

test "a job can't be renamed to a removed one that's ruled out, but a new name is open to everyone"
    with scenarios {
  play(() => {
    (booth, bo) = (open_booth(), joined("Bo"))
    offer(bo, any_hours(3, 8, 14, [booth.grill]))
    booth.remove_job(booth.grill)
    expect booth.rename_job(booth.till, "GRILL") fails e
      and e.message
        == "Someone has ruled out a removed job with that name. Add that job again instead."
    expect booth.all_jobs().map(job => Text(job.name)) == ["Till"]

    griddle = booth.add_job("Griddle")
    booth.need(griddle, 8, 11, 1)
    expect booth.proposed_shifts() == [shift(griddle, 8, 11)]

    withdraw_offer(bo)
    booth.rename_job(booth.till, "GRILL")
    expect booth.all_jobs().map(job => Text(job.name)) == ["GRILL", "Griddle"]
  })
}

test "an old form rules out whichever job has taken the name that it showed" with scenarios {
  play(() => {
    (booth, cy) = (open_booth(), joined("Cy"))
    booth.remove_job(booth.grill)
    booth.rename_job(booth.till, "Grill")
    is_removed_again = each(false, true)
    if is_removed_again { booth.remove_job(booth.till) }
    offer(cy, any_hours(3, 8, 14, [booth.grill]))
    grill = if is_removed_again { booth.add_job("Grill") } else { booth.till }
    booth.need(grill, 8, 11, 1)
    expect booth.proposals().is_empty()

    change_offer(cy, any_hours(3, 8, 14))
    expect booth.proposed_shifts() == [shift(grill, 8, 11)]
  })
}
