import server/scenarios { kill, start }
import ../share/terms { any_hours }
import ./account { joined }
import ./club {
  change_offer, first_offer, offer, open_booth, saturday, skip_to_saturday, sunday, withdraw_offer,
}
import ./main { play }

with scenarios

test "a member makes, changes and withdraws an offer" {
  play(() => {
    (booth, ann) = (open_booth(), joined("Ann"))
    offer(ann, any_hours(3, 8, 14, [booth.grill, "no such job"]))
    expect first_offer(ann).terms == any_hours(3, 8, 14, [booth.grill])
    change_offer(ann, any_hours(2, 9, 12))
    was = first_offer(ann)
    expect was.terms == any_hours(2, 9, 12)

    withdraw_offer(ann)
    expect ann.send(Server.offers.mine()).is_empty()
    expect ann.send(Server.offers.change(was.id, Edit.of(was.terms, any_hours(3, 9, 12)))) fails e
      and e.message == "That offer has been withdrawn. Make a new one instead."
    offer(ann, any_hours(2, 9, 12))
  })
}

test "an offer has to be for hours that the booth is open, and that aren't over" {
  play(() => {
    (_, ann) = (open_booth(), joined("Ann"))
    expect ann.send(Server.offers.make(sunday, any_hours(1, 8, 9))) fails e
      and e.message == "The booth isn't open on Sunday, March 7."
    expect offer(ann, any_hours(1, 13, 15)) fails e
      and e.message == "The booth is only open from 8 am to 2 pm that day."
    skip_to_saturday(10)
    expect offer(ann, any_hours(1, 8, 10)) fails e and e.message == "Those hours are already over."
    offer(ann, any_hours(1, 10, 11))
  })
}

test "one person's offers may touch, but not overlap" {
  play(() => {
    (_, ann) = (open_booth(), joined("Ann"))
    offer(ann, any_hours(1, 10, 12))
    offer(ann, any_hours(1, 8, 10))
    refusal = "You've already offered 10 am to noon that day. Change that offer instead."
    expect offer(ann, any_hours(1, 11, 14)) fails e and e.message == refusal
    expect change_offer(ann, any_hours(1, 8, 11)) fails e and e.message == refusal
  })
}

test "nobody else can change an offer, not even an organizer" {
  play(() => {
    (booth, ann) = (open_booth(), joined("Ann"))
    offer(ann, any_hours(1, 8, 10))
    anns = first_offer(ann)
    for other in [joined("Bo"), copy booth.organizer] {
      expect other.send(Server.offers.mine()).is_empty()
      expect other.send(
        Server.offers.change(anns.id, Edit.of(anns.terms, any_hours(6, 8, 14)))
      ) fails e and e.kind is :not_found
      expect other.send(Server.offers.withdraw(Seen.of(anns))) fails e and e.kind is :not_found
    }
  })
}

test "an offer is saved once, even if it's sent again after the server is killed" {
  play(() => {
    (_, ann) = (open_booth(), joined("Ann"))
    same_call = ann.with_header("idempotency-key", "first-offer")
    offer(same_call, any_hours(3, 8, 14))
    kill()
    start([])
    offer(same_call, any_hours(3, 8, 14))
    expect ann.send(Server.offers.mine()).map(it => it.date) == [saturday]
  })
}
