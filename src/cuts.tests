import server/scenarios { TestClient, move_clock, wait }
import ../share/terms { any_hours, shift }
import ./account { joined }
import ./club { TestBooth, offer, open_booth, saturday, skip_to_saturday }
import ./days
import ./main { play }

with scenarios

// The grill needs two all day, and the till one.
fn empty_booth() -> TestBooth {
  booth = open_booth()
  booth.need(booth.grill, 8, 14, 2)
  booth.need(booth.till, 8, 14, 1)
  booth
}

// Someone joins, offers just this shift's hours and is confirmed for it. Their email has come.
fn confirmed(booth: TestBooth, name: Str, job_id: Str, from: Int, to: Int) -> TestClient {
  member = joined(name)
  offer(member, any_hours(to - from, from, to))
  booth.assign(member, shift(job_id, from, to))
  wait(30s)
  member
}

// Returns the booth, Ann, Bo and Cy. Ann offers last, so that no list is in order by chance.
fn staffed_booth() -> (TestBooth, TestClient, TestClient, TestClient) {
  booth = empty_booth()
  cy = confirmed(booth, "Cy", booth.till, 8, 11)
  bo = confirmed(booth, "Bo", booth.till, 12, 14)
  ann = confirmed(booth, "Ann", booth.grill, 8, 14)
  (booth, ann, bo, cy)
}

fn question(booth: TestBooth, from: Int, to: Int) -> List<Cut> {
  booth.organizer.send(Server.days.cuts_for(saturday, Span { from, to }))
}

fn listed(found: [Cut]) -> List<Text> {
  found.map(cut => "{cut.name} {cut.job_name} {cut.lost.span.from}-{cut.lost.span.to}")
}

test "the question lists each lost stretch, the earliest first and then by name" {
  play(() => {
    (booth, _, _, _) = staffed_booth()
    expect listed(question(booth, 8, 12)) == ["Ann Grill 12-14", "Bo Till 12-14"]
    expect listed(question(booth, 9, 13))
      == ["Ann Grill 8-9", "Cy Till 8-9", "Ann Grill 13-14", "Bo Till 13-14"]
    expect listed(question(booth, 15, 18)) == ["Ann Grill 8-14", "Cy Till 8-11", "Bo Till 12-14"]
    expect question(booth, 8, 14).is_empty() and question(booth, 0, 24).is_empty()

    _ = confirmed(booth, "ábel", booth.grill, 13, 14)
    expect listed(question(booth, 8, 13))
      == ["ábel Grill 13-14", "Ann Grill 13-14", "Bo Till 13-14"]
  })
}

test "the hour that's under way can be cut, but not one that's over" {
  play(() => {
    (booth, _, _, _) = staffed_booth()
    skip_to_saturday(10)
    move_clock(5m)
    expect listed(question(booth, 8, 10)) == ["Ann Grill 10-14", "Cy Till 10-11", "Bo Till 12-14"]
    (from, to, worked) =
      each((9, 14, "8 am to 9 am"), (8, 9, "9 am to 10 am"), (12, 14, "8 am to 10 am"))
    expect question(booth, from, to) fails e
      and e.message == "Ann was down for Grill from {worked}, and hours that are over can't be cut."
  })
}
