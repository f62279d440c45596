import calls { Edit, Seen }
import server/access_test { Customer }
import server/scenarios { TestClient, anonymous }
import server/two_worlds
import ../share/hours { Span }
import ../share/terms { Terms, any_hours, shift }
import ./account { joined, signed_in }
import ./club {
  TestBooth, asking, change_offer, first_offer, offer, open_booth, questions, saturday, send_answer,
  skip_to_saturday, withdraw_offer,
}
import ./jobs
import ./main { play }
import ./moves { Move }
import ./offers { OwnOffer }
import ./people { invited }
import ./requests { Question }
import ./shifts { Proposal }
import ./plan
import ./days
import ./fair

// This fails if a user can see or change what's another's, or use what's only for staff. It finds
// each export by itself. What the app is meant to share is listed here.
test "each route keeps users apart" with scenarios {
  set_time_limit(5m)
  access_test.run(play_at_booth, set_up_users, [
    :shared("/_calls/account/join"),
    :shared("/_calls/reset/*"),
    :shared("/_calls/fair/details"),
    :shared("/_calls/jobs/list"),
    :shared("/_calls/days/list"),
  ])
}

// The test above lets a `:shared` route send anything. This one plays a scene twice, changing only
// a secret, and fails if any route then sends an outsider something different.
test "only an organizer can tell what a member's email address is" with scenarios {
  set_time_limit(5m)
  two_worlds.run(play, worlds => {
    (booth, (bo, _)) = (open_booth(), invited("bo"))
    admin = copy booth.organizer
    booth.need(booth.grill, 8, 14, 1)
    _ = worlds.secretly_either(
      owner: admin,
      outsiders: [bo, anonymous()],
      () => admin.post_call(Server.people.invite("Ann", "ann@example.com", :member)),
      () => admin.post_call(Server.people.invite("Ann", "amy@example.com", :member)),
    )
    offer(bo, any_hours(2, 8, 10))
    change_offer(bo, any_hours(2, 9, 11))
    answer_requests(booth, bo)
    try_to_close_early(booth, bo)
    withdraw_offer(bo)
    offer(bo, any_hours(2, 12, 14))
    plan_for(booth, bo)
    details = admin.send(Server.fair.details())
    _ = admin.send(Server.fair.describe(Edit.of(details, details)))
  })
}

test "a member can't tell what another has offered" with scenarios {
  set_time_limit(5m)
  two_worlds.run(play, worlds => {
    (booth, ann, bo) = (open_booth(), joined("ann"), invited("bo").0)
    booth.need(booth.grill, 8, 14, 1)
    _ = worlds.secretly_either(
      owner: ann,
      outsiders: [bo, anonymous()],
      () => ann.post_call(Server.offers.make(saturday, Terms {
        ..any_hours(2, 8, 10),
        note: "Bad knee",
      })),
      () => ann.post_call(Server.offers.make(saturday, any_hours(3, 9, 14, [booth.grill]))),
    )
    offer(bo, any_hours(2, 8, 10))
    change_offer(bo, any_hours(2, 9, 11))
    answer_requests(booth, bo)
    guess_at_request(bo, Question {
      offer_id: first_offer(ann).id,
      shifts: [],
      extra: shift(booth.grill, 10, 11),
      hours_in_all: 1,
    })

    change_offer(bo, any_hours(2, 8, 14))
    withdraw_offer(bo)
  })
}

test "a member can't tell whether another has been asked to stay" with scenarios {
  set_time_limit(5m)
  two_worlds.run(play, worlds => {
    (booth, ann, bo) = (open_booth(), joined("ann"), invited("bo").0)
    booth.need(booth.grill, 8, 14, 1)
    offer(ann, any_hours(2, 12, 14))
    (anns, extra) = (first_offer(ann), shift(booth.grill, 11, 12))
    _ = worlds.secretly(
      owner: ann,
      outsiders: [bo, anonymous()],
      () => booth.organizer.post_call(asking(anns.id, anns.terms, extra)),
    )
    offer(bo, any_hours(2, 8, 10))
    change_offer(bo, any_hours(2, 9, 11))
    guess_at_request(bo, Question { offer_id: anns.id, shifts: [], extra, hours_in_all: 1 })
    answer_requests(booth, bo)
    withdraw_offer(bo)
  })
}

// The member, who has offered 9 to 11, says no to the hour before and yes to the hour after.
fn answer_requests(booth: TestBooth, member: TestClient) {
  offered = first_offer(member)
  for (extra, is_yes) in [(shift(booth.grill, 8, 9), false), (shift(booth.grill, 11, 12), true)] {
    booth.organizer.send(asking(offered.id, offered.terms, extra))
    send_answer(member, questions(member)[0], is_yes)
  }
}

// The organizer makes every call about the member's offer, which is from noon to 2 pm.
fn plan_for(booth: TestBooth, member: TestClient) {
  (offered, extra) = (first_offer(member), shift(booth.grill, 11, 12))
  booth.organizer.send(asking(offered.id, offered.terms, extra))
  booth.organizer.send(Server.requests.take_back(offered.id, extra))
  booth.assign(member, shift(booth.grill, 12, 13))
  booth.organizer.send(Server.shifts.cancel(offered.id, shift(booth.grill, 12, 13)))
  booth.confirm_all()
  move_to_till(booth, offered, 12, 14)
  skip_to_saturday(14)
  booth.organizer.send(Server.shifts.remove_missed(offered.id, shift(booth.till, 12, 14)))
  booth.organizer.send(Server.offers.withdraw_for(Seen.of(first_offer(member))))
}

// The member and a visitor try to cut the member's shift, which is from 11 to noon.
fn try_to_close_early(booth: TestBooth, member: TestClient) {
  open = Span { from: 8, to: 11 }
  listing = Server.days.cuts_for(saturday, open)
  shown = Seen.of(booth.organizer.send(listing))
  changing = Server.days.change_hours(saturday, shown, Edit.of(booth.day().open, open))
  for (outsider, status) in [(copy member, 403), (anonymous(), 401)] {
    expect outsider.post_call(listing).status() == status
    expect outsider.post_call(changing).status() == status
  }
}

fn move_to_till(booth: TestBooth, offered: OwnOffer, from: Int, to: Int) {
  booth.need(booth.till, from, to, 1)
  booth.set_minimum(booth.till, 1)
  booth.organizer.send(Server.moves.make(Seen.of(Move {
    offer_id: offered.id,
    terms: offered.terms,
    from_job_id: booth.grill,
    to: shift(booth.till, from, to),
  })))
}

// The member answers for someone else's offer. Its refusal has to be the same in both worlds.
fn guess_at_request(member: TestClient, question: Question) {
  expect member.post_call(Server.requests.answer(Seen.of(question), true)).status() == 404
}

// List what a lower role may use after `except`, so that a route that's added later is refused too.
const only_for_admins = """
  /_calls/people/* except /_calls/people/list /_calls/people/invite /_calls/people/withdraw
  /_calls/people/set_disabled
  """

// This is called for each of two users, on one server. If the test can't make an export work, it
// prints a line to add here, and a release waits for that.
fn set_up_users(name: Str) -> Customer {
  (user, signed_out, admin) = (joined(name), joined("old-{name}"), signed_in("admin"))
  expect signed_out.post("/_calls/sign_out", "").status() == 204
  ((clerk, _), (leaver, leaver_id)) =
    (invited("clerk-{name}", :organizer), invited("left-{name}", :organizer))
  volunteer(user, name, admin)
  Customer {
    people: [user],
    staff: [copy admin, copy clerk, copy leaver],  // They may see every user's data.
    staff_only: [
      "/_calls/people/*",
      "/_calls/plan/*",
      "/_calls/roster/*",
      "/_calls/offers/withdraw_for",
      "/_calls/requests/* except /_calls/requests/mine /_calls/requests/answer",
      "/_calls/shifts/*",
      "/_calls/moves/*",
      "/_calls/fair/* except /_calls/fair/details",
      "/_calls/jobs/* except /_calls/jobs/list",
      "/_calls/days/* except /_calls/days/list",
    ],
    refused: [(signed_out, "/_calls/account/my_name"), (clerk, only_for_admins)],
    leavers: [(leaver, admin.new_call(Server.people.set_disabled(leaver_id, true)))],
  }
}

// Has the member make each call that the test couldn't make up, and leaves them a request to
// answer.
fn volunteer(member: TestClient, name: Str, admin: TestClient) {
  offer(member, any_hours(1, 8, 9))
  withdraw_offer(member)
  offer(member, any_hours(1, 10, 11))
  terms = Terms { ..any_hours(1, 10, 12), note: "{name} has a bad knee" }
  change_offer(member, terms)

  (offer_id, grill) = (copy first_offer(member).id, copy admin.send(Server.jobs.list())[0].id)
  admin.send(Server.shifts.assign(offer_id, Seen.of(terms), shift(grill, 10, 11)))
  admin.send(Server.shifts.cancel(offer_id, shift(grill, 10, 11)))
  proposal = Proposal { offer_id, terms, shift: shift(grill, 10, 11) }
  admin.send(Server.shifts.confirm(saturday, Seen.of([proposal])))
  to = shift(admin.send(Server.jobs.list())[1].id, 10, 11)
  admin.send(Server.moves.make(Seen.of(Move { offer_id, terms, from_job_id: grill, to })))
  _ = admin.send(Server.plan.for_day(saturday))
  admin.send(asking(offer_id, terms, shift(grill, 9, 10)))
  send_answer(member, questions(member)[0], false)
  admin.send(asking(offer_id, terms, shift(grill, 11, 12)))
}

fn play_at_booth(scene: fn()) {
  play(() => {
    {
      booth = open_booth()
      booth.need(booth.grill, 8, 14, 9)
      booth.need(booth.till, 8, 14, 9)
      booth.set_minimum(booth.till, 9)
    } catch _ {
      panic("the booth couldn't be set up")
    }

    scene()
  })
}
