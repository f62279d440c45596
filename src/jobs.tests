import test_tabs { css }
import server/scenarios { anonymous }
import ./account { joined, signed_in }
import ./club { open_booth, saturday }
import ./main { play }
import ./fair

test "a new booth has no jobs, and only members can ask" with scenarios {
  play(() => {
    expect joined("ann").send(Server.jobs.list()).is_empty()
    expect anonymous().send(Server.jobs.list()) fails e and e.kind is :signed_out
  })
}

test "two jobs can't share a name, however it's typed" with scenarios {
  play(() => {
    booth = open_booth()
    expect booth.organizer.send(Server.jobs.add(JobDetails { name: " grill", duties: "" })) fails e
      and e.message == "There's already a job with that name."
  })
}

test "a removed job takes its needs with it, and frees its color" with scenarios {
  play(() => {
    booth = open_booth()
    booth.need(booth.grill, 8, 10, 2)
    booth.need(booth.till, 8, 9, 1)
    booth.organizer.send(Server.jobs.remove(Seen.of(booth.organizer.send(Server.jobs.list())[0])))
    expect booth.day().needs.total() == 1
    expect booth.need(booth.grill, 8, 10, 2) fails e and e.message == "That job has been removed."

    _ = booth.organizer.send(Server.jobs.add(JobDetails { name: "Batter", duties: "" }))
    expect booth.organizer.send(Server.jobs.list()).map(job => Int(job.hue)) == [2, 1]
  })
}

test "an organizer describes a new booth, and adds, edits and removes jobs"
    with scenarios, test_tabs {
  play(() => {
    organizer = signed_in("admin")
    tab = organizer.open_tab("/setup")
    tab.type("Time zone at the fair", "new york")
    tab.click("America/New_York")
    tab.click("Save details")
    expect organizer.send(Server.fair.details())?.time_zone == "America/New_York"

    tab.click("Add Grill")
    tab.click("Add a job")
    tab.type("Job", "Sirup")
    tab.click("Add")
    tab.click("Edit Sirup")
    tab.type("Job", "Syrup")
    tab.click("Save")
    expect tab.texts(css(".jobs .badge")) == ["Grill", "Syrup"]

    tab.click("Remove Grill")
    tab.click("Remove")
    expect tab.texts(css(".jobs .badge")) == ["Syrup"]
  })
}
