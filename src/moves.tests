import tasks
import test_tabs { css }
import server/scenarios { TestClient, checkpoint, move_clock, wait }
import ../share/terms { any_hours, shift }
import ./account { joined }
import ./club {
  TestBooth, change_offer, first_offer, news_since, offer, open_booth, questions, send_answer,
  skip_to_saturday, two_for_three_places, withdraw_offer,
}
import ./main { play }
import ./people { invited }

with scenarios

// Ann and Bo are at the grill from 8 to noon, which needs both and can run with one. The till can't
// run without its `cashiers` from 9 to 11, and Cy has withdrawn from it. The mail so far has come.
fn cashier_drops_out(cashiers: Int = 1) -> (TestBooth, TestClient, TestClient) {
  (booth, ann, bo, cy) = (open_booth(), joined("Ann"), joined("Bo"), joined("Cy"))
  booth.need(booth.grill, 8, 12, 2)
  booth.need(booth.till, 9, 11, cashiers)
  booth.set_minimum(booth.grill, 1)
  booth.set_minimum(booth.till, cashiers)
  for cook in [bo, ann] { booth.put_down(cook, shift(booth.grill, 8, 12)) }
  booth.put_down(cy, shift(booth.till, 9, 11))
  withdraw_offer(cy)
  wait(30s)
  (booth, ann, bo)
}

fn to_till(booth: TestBooth, cook: TestClient, from: Int, to: Int) -> Seen<Move> {
  offered = first_offer(cook)
  Seen.of(Move {
    offer_id: offered.id,
    terms: offered.terms,
    from_job_id: booth.grill,
    to: shift(booth.till, from, to),
  })
}

fn suggested(booth: TestBooth) -> List<Text> {
  day_plan = booth.day_plan()
  day_plan.gaps.flat_map(gap => copy gap.moves).map(move => {
    offered = day_plan.offers.first_where(it => it.id == move.offer_id) else never
    "{offered.name} {move.to.span.from}-{move.to.span.to}"
  })
}

test "a move keeps the rest of the shift and the offer, and sends one email" with test_tabs {
  play(() => {
    (booth, ann, bo) = cashier_drops_out()
    (tab, since) = (booth.organizer.open_tab("/plan"), checkpoint())
    expect tab.texts(css(".gap li p")) == ["Ann could move from Grill", "Bo could move from Grill"]
    expect tab.texts(css(".gap li small")) == ["9 am to 11 am", "9 am to 11 am"]
    tab.click("Move Ann: Till, 9 am to 11 am")
    expect tab.is_visible("Ann has been moved to Till.")
    expect tab.texts(css(".gap .badge")) == ["Grill"]
      and tab.texts(css(".gap h3")) == ["9 am to 11 am"]
    expect tab.count(css(".move")) == 0 and tab.texts(css(".minimums dd")) == ["0"]
    expect ann.open_tab("/").texts(css(".ticket strong"))
      == ["8 am to 9 am", "Grill", "9 am to 11 am", "Till", "11 am to noon", "Grill"]
    expect booth.roster_lines(name: "Ann") == ["Ann Grill 8-9", "Ann Till 9-11", "Ann Grill 11-12"]
    expect booth.roster_lines(name: "Bo") == ["Bo Grill 8-12"]
    expect first_offer(ann).terms == any_hours(4, 8, 12) and booth.hours_below_minimum() == 0

    wait(30s)
    news = "You've been moved from Grill to Till from 9 am to 11 am on Saturday, March 6. Your hours are the same."
    expect news_since(since) == [("Ann", news)]
  })
}

test "a move from an old screen is refused whole, and says why" {
  play(() => {
    (booth, ann, bo) = cashier_drops_out()
    moving = Server.moves.make(to_till(booth, ann, 9, 11))
    reason = match each(0..8) {
      0 => {
        change_offer(ann, any_hours(4, 8, 13))
        "Ann has just changed their offer. Have another look, and try again."
      }
      1 => {
        withdraw_offer(ann)
        "Ann's offer has been withdrawn, so nothing was saved."
      }
      2 => {
        booth.organizer.send(Server.moves.make(to_till(booth, ann, 10, 11)))
        "Ann is no longer down for Grill for all of 9 am to 11 am."
      }
      3 => {
        skip_to_saturday(10)
        "Some of those hours are already over."
      }
      4 => {
        // The till still has an open place then, but can run without it.
        booth.need(booth.till, 9, 11, 2)
        booth.put_down(joined("Di"), shift(booth.till, 10, 11))
        "Till already has its minimum for some of those hours."
      }
      5 => {
        // Bo is then proposed for the grill again, which doesn't count.
        booth.organizer.send(Server.shifts.cancel(first_offer(bo).id, shift(booth.grill, 8, 12)))
        change_offer(bo, any_hours(4, 8, 12, [booth.till]))
        "That would take Grill below its minimum."
      }
      6 => {
        booth.need(booth.grill, 9, 10, 1)
        booth.set_minimum(booth.grill, 2)
        "That would take Grill below its minimum."
      }
      else => {
        booth.remove_job(booth.till)
        "That job has been removed."
      }
    }

    wait(30s)
    (shifts_before, since) = (booth.roster_lines(name: "Ann"), checkpoint())
    expect booth.organizer.send(moving) fails e and e.message == reason
    wait(30s)
    expect booth.roster_lines(name: "Ann") == shifts_before and news_since(since).is_empty()
  })
}

test "only an organizer can move someone, and never to a job that they ruled out" {
  play(() => {
    (booth, ann, bo) = two_for_three_places()
    booth.assign(ann, shift(booth.grill, 8, 11))
    expect booth.proposed_shifts() == [shift(booth.grill, 8, 11)]
    expect booth.hours_below_minimum() == 3 and suggested(booth).is_empty()
    booth.confirm_all()
    expect suggested(booth) == ["Ann 8-11"]
    expect booth.organizer.send(Server.moves.make(to_till(booth, bo, 8, 11))) fails e
      and e.message == "Bo has ruled that job out."

    moving = Server.moves.make(to_till(booth, ann, 8, 11))
    expect each(ann, bo).send(moving) fails e and e.kind is :forbidden
    booth.organizer.send(moving)
    expect booth.roster_lines(name: "Ann") == ["Ann Till 8-11"]
  })
}

test "an organizer who is made a member can't use the move or the cut that they were shown" {
  play(() => {
    (booth, (olga, olga_id)) = (open_booth(), invited("olga", :organizer))
    booth.need(booth.grill, 8, 14, 1)
    booth.put_down(joined("Ann"), shift(booth.grill, 8, 14))
    booth.need(booth.till, 9, 11, 1)
    booth.set_minimum(booth.till, 1)
    olgas = TestBooth { ..booth, organizer: olga }
    (move, listed) = (copy olgas.day_plan().gaps[0].moves[0], olgas.cuts_for(8, 12))
    expect move.to == shift(booth.till, 9, 11) and listed.size == 1

    booth.organizer.send(Server.people.set_role(olga_id, :member))
    expect olga.send(Server.moves.make(Seen.of(move))) fails e and e.kind is :forbidden
    expect olgas.accept_cuts(8, 12, listed) fails e and e.kind is :forbidden
    expect booth.roster_lines() == ["Ann Grill 8-14"]
  })
}

test "a move leaves a request to stay longer open" {
  play(() => {
    (booth, ann, _) = cashier_drops_out()
    booth.need(booth.grill, 12, 13, 1)
    booth.ask(ann, shift(booth.grill, 12, 13))
    expect suggested(booth) == ["Ann 9-11", "Bo 9-11"]
    booth.organizer.send(Server.moves.make(to_till(booth, ann, 9, 11)))
    send_answer(ann, questions(ann)[0], true)
    expect booth.roster_lines(name: "Ann") == ["Ann Grill 8-9", "Ann Till 9-11", "Ann Grill 11-13"]
  })
}

test "a move leaves the proposals alone if changing them fills no more" {
  play(() => {
    (booth, ann, _) = cashier_drops_out()
    booth.need(booth.grill, 12, 14, 2)
    for name in ["Di", "Ed", "Flo", "Gus"] {
      offer(joined(name), any_hours(1, 8, 14, [booth.till]))
    }

    proposals = booth.proposals()
    booth.organizer.send(Server.moves.make(to_till(booth, ann, 9, 11)))
    expect booth.proposals() == proposals and proposals.size == 4
  })
}

test "two organizers race to move the last two cooks, and only one of them does" {
  play(() => {
    (booth, ann, bo) = cashier_drops_out(cashiers: 2)
    racing = [
      booth.organizer.new_call(Server.moves.make(to_till(booth, ann, 9, 11))),
      invited("olga", :organizer).0.new_call(Server.moves.make(to_till(booth, bo, 9, 11))),
    ]

    replies = simulate(only: [], () => tasks.map_index(2, index => racing[index].send()))
    expect replies.map(reply => Int(reply.status())).sorted() == [200, 400]
    expect booth.hours_below_minimum() == 2 and booth.roster_hours() == 8
  })
}

test "two screens suggest both cooks, and the second move is refused" with test_tabs {
  play(() => {
    (booth, _, _) = cashier_drops_out(cashiers: 2)
    (first, second) =
      (booth.organizer.open_tab("/plan"), invited("olga", :organizer).0.open_tab("/plan"))
    since = checkpoint()
    for tab in [first, second] {
      expect tab.texts(css(".minimums dd")) == ["4"] and tab.texts(css(".move b")) == ["Ann", "Bo"]
    }

    second.set_network(:late_request(5s))
    second.click("Move Bo: Till, 9 am to 11 am")
    first.click("Move Ann: Till, 9 am to 11 am")
    wait(30s)
    expect second.has_text(css("body"), "That would take Grill below its minimum.")
    expect booth.roster_lines(name: "Bo") == ["Bo Grill 8-12"]
    expect news_since(since).map(it => copy it.0) == ["Ann"]
    expect first.texts(css(".minimums dd")) == ["2"] and suggested(booth).is_empty()
  })
}

test "a move that arrives once its first hour is over is refused" with test_tabs {
  play(() => {
    (booth, ann, _) = cashier_drops_out()
    skip_to_saturday(9)
    move_clock(55m)
    tab = booth.organizer.open_tab("/plan")
    tab.set_network(:late_request(2s))
    tab.click("Move Ann: Till, 9 am to 11 am")
    move_clock(10m)
    wait(30s)
    expect tab.has_text(css("body"), "Some of those hours are already over.")
    expect booth.roster_lines(name: "Ann") == ["Ann Grill 8-12"]
    expect booth.hours_below_minimum() == 1 and suggested(booth) == ["Ann 10-11", "Bo 10-11"]

    moving = Server.moves.make(Seen.of(booth.day_plan().gaps[0].moves[0]))
    withdraw_offer(ann)
    expect booth.organizer.send(moving) fails e
      and e.message.starts_with("Ann's offer has been withdrawn")
    expect booth.roster_lines(name: "Ann") == ["Ann Grill 8-10"] and suggested(booth).is_empty()
  })
}

test "three moves are listed, the longest first and then by name, ahead of those who could stay"
    with test_tabs {
  play(() => {
    booth = open_booth()
    booth.need(booth.grill, 8, 14, 9)
    booth.need(booth.till, 9, 13, 1)
    for (name, from, to) in [
      ("Di", 11, 14), ("Zoe", 8, 12), ("Cy", 9, 11), ("bo", 10, 12), ("Al", 8, 10),
    ] {
      booth.put_down(joined(name), shift(booth.grill, from, to))
    }

    expect suggested(booth).is_empty()
    booth.set_minimum(booth.till, 1)
    expect suggested(booth) == ["Zoe 9-12", "bo 10-12", "Cy 9-11"]
    expect booth.organizer.open_tab("/plan").texts(css(".gap:first-child button"))
      == ["Move", "Move", "Move", "Ask", "Ask", "Ask"]
  })
}

test "someone is suggested once, for the earliest of their longest stretches" {
  play(() => {
    (booth, ann) = (open_booth(), joined("Ann"))
    booth.need(booth.grill, 8, 14, 1)
    for (from, to) in [(11, 14), (8, 11)] { offer(ann, any_hours(3, from, to)) }
    booth.confirm_all()
    booth.need(booth.till, 8, 14, 1)
    booth.set_minimum(booth.till, 1)
    expect suggested(booth) == ["Ann 8-11"]

    // The grill can now only spare her in the hours when it needs nobody.
    booth.set_minimum(booth.grill, 1)
    for (from, to) in [(8, 9), (10, 11), (12, 14)] { booth.need(booth.grill, from, to, 0) }
    expect suggested(booth) == ["Ann 12-14"]
    booth.need(booth.grill, 13, 14, 1)
    expect suggested(booth) == ["Ann 8-9"]
  })
}

test "a move never reaches across two offers" {
  play(() => {
    (booth, ann) = (open_booth(), joined("Ann"))
    booth.need(booth.grill, 8, 12, 1)
    booth.put_down(ann, shift(booth.grill, 8, 10))
    booth.put_down(ann, shift(booth.grill, 10, 12))
    booth.need(booth.till, 9, 11, 1)
    booth.set_minimum(booth.till, 1)
    for hours in ["Ann 9-10", "Ann 10-11"] {
      expect suggested(booth) == [hours]
      booth.organizer.send(Server.moves.make(Seen.of(booth.day_plan().gaps[0].moves[0])))
    }

    expect booth.roster_lines()
      == ["Ann Grill 8-9", "Ann Till 9-10", "Ann Till 10-11", "Ann Grill 11-12"]
  })
}
