import calls { Seen }
import test_tabs { open_tab }
import server/scenarios { TestClient, anonymous, checkpoint }
import ../share/terms { any_hours, shift }
import ./account { mailed_code, signed_in }
import ./club { asking, first_offer, offer, open_booth, questions, saturday, skip_to_saturday }
import ./main { play }
import ./people
import ./requests
import ./reset
import ./roles { Role }
import ./shifts { Proposal }
import ./plan
import ./roster

// Returns someone whom the admin has invited, and their account's id.
pub fn invited(name: Str, role: Role = :member) -> (TestClient, Text) {
  (admin, since) = (signed_in("admin"), checkpoint())
  admin.send(Server.people.invite(name, "{name}@example.com", role))
  anonymous().send(Server.reset.set_password(mailed_code(name, since), "a-password"))
  (signed_in(name), id_of(admin, name))
}

fn id_of(staff: TestClient, name: Str) -> Text {
  everyone = staff.send(Server.people.list())
  copy (everyone.first_where(it => it.email == "{name}@example.com") else panic("not listed")).id
}

test "an admin invites an organizer, demotes them, and disables them" with scenarios, test_tabs {
  play(() => {
    (office, since) = (signed_in("admin").open_tab("/account"), checkpoint())
    office.click("People")
    office.type("Their name", "ann")
    office.type("Their email", "ann@example.com")
    office.type("Their role", "organizer")
    office.click("Invite")
    anonymous().send(Server.reset.set_password(mailed_code("ann", since), "a-password"))

    ann = signed_in("ann")
    expect ann.send(Server.people.list()).size == 2
    office.click("Make ann@example.com member")
    expect ann.send(Server.people.list()) fails e and e.kind is :forbidden
    office.click("Disable ann@example.com")
    office.click("Disable them")
    expect ann.send(Server.people.list()) fails e and e.kind is :signed_out
  })
}

test "an organizer can't give a role, or change their equals or an admin" with scenarios {
  play(() => {
    ((ann, _), _) = (invited("ann", :organizer), invited("bo", :organizer))
    inviting = Server.people.invite("cy", "cy@example.com", :organizer)
    expect ann.send(inviting) fails e and e.kind is :forbidden
    for person in ann.send(Server.people.list()) {
      expect ann.send(Server.people.set_disabled(person.id, true)) fails e and e.kind is :forbidden
    }
  })
}

test "an admin can disable another, even the first, but not themselves" with scenarios {
  play(() => {
    ((ann, ann_id), first) = (invited("ann", :admin), signed_in("admin"))
    ann.send(Server.people.set_disabled(id_of(ann, "admin"), true))
    expect first.send(Server.people.list()) fails e and e.kind is :signed_out
    expect ann.send(Server.people.set_disabled(ann_id, true)) fails e and e.kind is :forbidden
  })
}

test "someone who is disabled gives up their shifts, and isn't proposed again" with scenarios {
  play(() => {
    (booth, (ann, ann_id)) = (open_booth(), invited("ann"))
    booth.need(booth.grill, 8, 11, 1)
    offer(ann, any_hours(3, 8, 14))
    booth.confirm_all()
    booth.organizer.send(Server.people.set_disabled(ann_id, true))
    expect booth.day().open_places.total() == 3 and booth.proposals().is_empty()
  })
}

test "someone who is disabled just after their shift isn't suggested for the next hour"
    with scenarios {
  play(() => {
    (booth, (ann, ann_id)) = (open_booth(), invited("ann"))
    booth.need(booth.grill, 8, 11, 1)
    offer(ann, any_hours(2, 8, 10))
    booth.confirm_all()
    skip_to_saturday(10)
    booth.organizer.send(Server.people.set_disabled(ann_id, true))
    expect booth.day_plan().gaps[0].suggestions.is_empty()
    expect booth.organizer.send(Server.roster.list()).map(entry => entry.hours) == [2]
  })
}

type Departure = stays | demoted | disabled

// The access test finds no member's id that works for its leaver, so this gives them some. An
// organizer who stays sends each call too, which shows that it would have worked.
test "an organizer who has left can't use a member's ids from their old screen" with scenarios {
  play(() => {
    (booth, (olga, olga_id), (ann, ann_id)) =
      (open_booth(), invited("olga", :organizer), invited("ann"))
    booth.need(booth.grill, 8, 14, 1)
    (bo, missed) = (invited("bo").0, shift(booth.grill, 8, 9))
    booth.put_down(bo, missed)
    skip_to_saturday(9)
    offer(ann, any_hours(3, 10, 13))
    booth.assign(ann, shift(booth.grill, 10, 11))
    anns = first_offer(ann)
    (offer_id, terms) = (copy anns.id, copy anns.terms)
    (earlier, later) = (shift(booth.grill, 9, 10), shift(booth.grill, 11, 12))
    olga.send(asking(offer_id, terms, earlier))
    proposal = Proposal { offer_id, terms, shift: later }

    // In this order, each one works after the last.
    old_screen = [
      olga.new_call(Server.plan.for_day(saturday)),
      olga.new_call(Server.roster.list()),
      olga.new_call(Server.requests.take_back(offer_id, earlier)),
      olga.new_call(asking(offer_id, terms, later)),
      olga.new_call(Server.shifts.cancel(offer_id, anns.shifts[0])),
      olga.new_call(Server.shifts.confirm(saturday, Seen.of([proposal]))),
      olga.new_call(Server.shifts.cancel(offer_id, later)),
      olga.new_call(Server.shifts.assign(offer_id, Seen.of(terms), anns.shifts[0])),
      olga.new_call(Server.shifts.remove_missed(first_offer(bo).id, missed)),
      olga.new_call(Server.offers.withdraw_for(Seen.of(anns))),
      olga.new_call(Server.people.set_disabled(ann_id, true)),
    ]

    (departure, status) =
      each((Departure.stays, 200), (Departure.demoted, 403), (Departure.disabled, 401))
    match departure {
      :stays => {}
      :demoted => booth.organizer.send(Server.people.set_role(olga_id, :member))
      :disabled => booth.organizer.send(Server.people.set_disabled(olga_id, true))
    }

    expect old_screen.map(call => Int(call.send().status())) == List.filled(11, status)
    if departure is not :stays {
      expect first_offer(bo).shifts == [missed]
      expect first_offer(ann) == anns and questions(ann).map(it => copy it.extra) == [earlier]
    }
  })
}
