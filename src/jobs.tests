import server/scenarios { anonymous }
import ./account { joined }
import ./main { play }

test "a new booth has no jobs, and only members can ask" with scenarios {
  play(() => {
    expect joined("ann").send(Server.jobs.list()).is_empty()
    expect anonymous().send(Server.jobs.list()) fails e and e.kind is :signed_out
  })
}
