import tasks
import test_tabs { css }
import server/scenarios { TestClient, becomes_true, checkpoint, wait }
import ../share/terms { any_hours, shift }
import ./account { joined }
import ./club {
  TestBooth, asking, first_offer, news_since, offer, open_booth, questions, saturday, send_answer,
  skip_to_saturday, sunday, was_told, withdraw_offer,
}
import ./main { play }
import ./days
import ./offers

with scenarios

// The grill is needed until noon, and Ann has offered until 11.
fn one_hour_short() -> (TestBooth, TestClient) {
  (booth, ann) = (open_booth(), joined("Ann"))
  booth.need(booth.grill, 8, 12, 1)
  offer(ann, any_hours(3, 8, 11))
  (booth, ann)
}

test "asking extends nothing, and only the volunteer's yes does" {
  play(() => {
    (booth, ann) = one_hour_short()
    since = checkpoint()
    extra = shift(booth.grill, 11, 12)
    booth.confirm_and_ask(ann, extra)
    expect was_told("Ann", since, "Could you help with Grill from 11 am to noon")
    (offer_id, worked) = (copy first_offer(ann).id, shift(booth.grill, 8, 11))
    question = Question { offer_id, shifts: [worked], extra, hours_in_all: 4 }
    expect questions(ann) == [copy question]
    for other in [joined("Bo"), copy booth.organizer] {
      expect send_answer(other, question, true) fails e and e.kind is :not_found
    }

    expect first_offer(ann).terms == any_hours(3, 8, 11)
    send_answer(ann, question, true)
    expect first_offer(ann).terms == any_hours(4, 8, 12)
    expect first_offer(ann).shifts == [shift(booth.grill, 8, 12)]
      and booth.day_plan().gaps.is_empty()
  })
}

test "someone who says no keeps their shift, and isn't asked for those hours again" {
  play(() => {
    (booth, ann) = one_hour_short()
    booth.confirm_and_ask(ann, shift(booth.grill, 11, 12))
    send_answer(ann, questions(ann)[0], false)
    expect first_offer(ann).shifts == [shift(booth.grill, 8, 11)]
    expect booth.day_plan().gaps[0].suggestions.is_empty()
    expect booth.confirm_and_ask(ann, shift(booth.grill, 11, 12)) fails e
      and e.message == "Those hours don't suit Ann."
  })
}

test "a request doesn't come back with a job that was removed" {
  play(() => {
    (booth, ann) = (open_booth(), joined("Ann"))
    booth.need(booth.grill, 11, 12, 1)
    offer(ann, any_hours(3, 8, 11))
    booth.confirm_and_ask(ann, shift(booth.grill, 11, 12))
    question = copy questions(ann)[0]
    booth.remove_job(booth.grill)
    booth.need(booth.add_job("Grill"), 11, 12, 1)
    expect questions(ann).is_empty()
    expect send_answer(ann, question, true) fails e and e.kind is :invalid
  })
}

test "a suggestion can be asked, even if its proposal would bring back a hidden request" {
  play(() => {
    (booth, ann) = (open_booth(), joined("Ann"))
    booth.need(booth.till, 9, 10, 1)
    booth.need(booth.grill, 10, 12, 1)
    offer(ann, any_hours(2, 9, 11))
    booth.confirm_and_ask(ann, shift(booth.grill, 11, 12))
    booth.organizer.send(Server.shifts.cancel(first_offer(ann).id, shift(booth.grill, 10, 11)))
    expect questions(ann).is_empty()

    booth.need(booth.till, 8, 9, 1)
    suggested = copy booth.day_plan().gaps[0].suggestions[0].extra
    expect suggested == shift(booth.till, 8, 9)
    booth.confirm_and_ask(ann, suggested)
    expect questions(ann) == [
      Question {
        offer_id: first_offer(ann).id,
        shifts: [shift(booth.till, 9, 10), shift(booth.grill, 10, 11)],
        extra: suggested,
        hours_in_all: 3,
      },
    ]
    expect booth.confirm_and_ask(ann, shift(booth.grill, 11, 12)) fails e
      and e.message == "Ann hasn't answered the last request yet."
  })
}

test "a late yes changes nothing" {
  play(() => {
    (booth, ann) = one_hour_short()
    booth.confirm_and_ask(ann, shift(booth.grill, 11, 12))
    question = copy questions(ann)[0]
    match each(1, 2, 3) {
      1 => booth.organizer.send(Server.requests.take_back(question.offer_id, question.extra))
      2 => withdraw_offer(ann)
      else => skip_to_saturday(12)
    }

    expect questions(ann).is_empty()
    expect send_answer(ann, question, true) fails e and e.message.contains("no longer being asked")
  })
}

test "a yes to two hours in all doesn't count once it would make four" {
  play(() => {
    (booth, ann) = one_hour_short()
    booth.assign(ann, shift(booth.grill, 10, 11))
    booth.ask(ann, shift(booth.grill, 11, 12))
    old_screen = copy questions(ann)[0]

    booth.assign(ann, shift(booth.grill, 8, 10))
    expect send_answer(ann, old_screen, true) fails e and e.code == "changed_elsewhere"
    expect first_offer(ann).terms == any_hours(3, 8, 11)
  })
}

test "of two people who say yes to the same hour at once, one gets it" {
  play(() => {
    ((booth, ann), bo) = (one_hour_short(), joined("Bo"))
    offer(bo, any_hours(2, 12, 14))
    answers = [ann, bo].map(member => {
      booth.confirm_and_ask(member, shift(booth.grill, 11, 12))
      member.new_call(Server.requests.answer(Seen.of(questions(member)[0]), true))
    })

    replies = simulate(only: [], () => tasks.map_index(2, index => answers[index].send()))
    expect replies.map(reply => Int(reply.status())).sorted() == [200, 400]
  })
}

test "an organizer asks from a gap's card, and the member answers on their own screen"
    with test_tabs {
  play(() => {
    (booth, ann) = one_hour_short()
    (office, phone) = (booth.organizer.open_tab("/plan"), ann.open_tab("/"))
    expect office.texts(css(".gap .row > *")) == ["Grill", "11 am to noon", "1 short"]
    expect office.texts(css(".gap li div > *")) == ["Ann could stay until noon", "4 hours in all"]
    office.click("Confirm and ask Ann: Grill, 11 am to noon")
    office.click("Take back the request to Ann")
    office.click("Ask Ann: Grill, 11 am to noon")
    expect office.texts(css(".waiting p")) == ["Ann was asked to stay until noon"]

    expect becomes_true(
      15s,
      () => phone.is_visible("Could you stay until noon on Saturday, March 6?"),
    )
    expect phone.is_visible("Grill is short from 11 am to noon. That would make it 4 hours.")
    (button, hours, gaps_left) =
      each(("Yes, I can", "8 am to noon", 0), ("Sorry, I can't", "8 am to 11 am", 1))
    phone.click(button)
    expect phone.texts(css(".ticket strong"))[0] == hours and phone.count(css(".question")) == 0
    expect becomes_true(15s, () => office.count(css(".waiting")) == 0)
    expect office.count(css(".gap")) == gaps_left
  })
}

test "a yes is stopped once if the question has just changed on the screen" with test_tabs {
  play(() => {
    (booth, ann) = one_hour_short()
    booth.confirm_and_ask(ann, shift(booth.grill, 11, 12))
    phone = ann.open_tab("/")
    booth.organizer.send(Server.shifts.cancel(first_offer(ann).id, shift(booth.grill, 8, 11)))
    expect becomes_true(15s, () => phone.has_text(css(".question"), "That would make it 1 hour."))

    phone.click("Yes, I can")
    expect first_offer(ann).shifts.is_empty()
    phone.click("Yes, I can")
    expect first_offer(ann).shifts == [shift(booth.grill, 11, 12)]
  })
}

test "one offer isn't stretched over the same person's next" {
  play(() => {
    (booth, ann) = one_hour_short()
    offer(ann, any_hours(1, 11, 12, [booth.grill]))
    expect booth.day_plan().gaps[0].suggestions.is_empty()
  })
}

test "a no holds for the same person's other offer too" {
  play(() => {
    (booth, ann) = one_hour_short()
    (terms, extra) = (any_hours(2, 12, 14), shift(booth.grill, 11, 12))
    offer_id = ann.send(Server.offers.make(saturday, terms))
    booth.confirm_and_ask(ann, extra)
    send_answer(ann, questions(ann)[0], false)
    expect booth.day_plan().gaps[0].suggestions.is_empty()

    expect booth.organizer.send(asking(offer_id, terms, extra)) fails e
      and e.message == "Those hours don't suit Ann."
  })
}

// Ann withdraws at 10, which leaves 8 to 10 on record as worked. The organizer then corrects the
// time zone, so it's 8 again and the grill has another place open.
fn hours_worked_twice() -> (TestBooth, TestClient) {
  (booth, ann) = (open_booth(), joined("Ann"))
  booth.need(booth.grill, 8, 10, 2)
  offer(ann, any_hours(2, 8, 10))
  booth.confirm_all()
  skip_to_saturday(10)
  withdraw_offer(ann)
  booth.set_time_zone("America/Los_Angeles")
  (booth, ann)
}

test "nobody is proposed for hours that a withdrawn offer of theirs still has" {
  play(() => {
    (booth, ann) = hours_worked_twice()
    booth.need(booth.grill, 10, 11, 1)
    offer(ann, any_hours(3, 8, 11))
    expect booth.proposed_shifts() == [shift(booth.grill, 10, 11)]
    booth.confirm_all()
  })
}

test "nobody is asked for hours that a withdrawn offer of theirs still has" {
  play(() => {
    (booth, ann) = hours_worked_twice()
    terms = any_hours(2, 10, 12)
    offer_id = ann.send(Server.offers.make(saturday, terms))
    expect booth.organizer.send(asking(offer_id, terms, shift(booth.grill, 9, 10))) fails e
      and e.message == "Those hours don't suit Ann."
    expect booth.day_plan().gaps[0].suggestions.is_empty()
  })
}

// The grill needs one all day, and Ann has joined.
fn grill_all_day() -> (TestBooth, TestClient) {
  (booth, ann) = (open_booth(), joined("Ann"))
  booth.need(booth.grill, 8, 14, 1)
  (booth, ann)
}

test "a request is hidden while its hours are covered, and comes back with no email"
    with test_tabs {
  play(() => {
    ((booth, ann), bo) = (grill_all_day(), joined("Bo"))
    booth.put_down(ann, shift(booth.grill, 8, 12))
    booth.ask(ann, shift(booth.grill, 12, 14))
    booth.put_down(bo, shift(booth.grill, 12, 14))
    expect questions(ann).is_empty()

    wait(30s)
    since = checkpoint()
    withdraw_offer(bo)
    wait(30s)
    expect questions(ann).map(it => copy it.extra) == [shift(booth.grill, 12, 14)]
    expect news_since(since).map(it => copy it.0) == ["admin"]
    expect booth.organizer.open_tab("/plan").texts(css(".waiting p"))
      == ["Ann was asked to stay until 2 pm"]
  })
}

test "a no doesn't stop hours within the offer from being proposed" {
  play(() => {
    (booth, ann) = grill_all_day()
    offer(ann, any_hours(3, 8, 14))
    booth.assign(ann, shift(booth.grill, 8, 11))
    booth.ask(ann, shift(booth.grill, 11, 13))
    send_answer(ann, questions(ann)[0], false)
    booth.change_hours(10, 14)
    expect booth.proposed_shifts() == [shift(booth.grill, 11, 13)]
  })
}

test "someone who would have a break first isn't suggested, but can be confirmed by hand"
    with test_tabs {
  play(() => {
    (booth, ann) = grill_all_day()
    offer(ann, any_hours(6, 8, 14))
    booth.assign(ann, shift(booth.grill, 8, 10))
    booth.put_down(joined("Bo"), shift(booth.grill, 10, 12))
    office = booth.organizer.open_tab("/plan")
    expect office.texts(css(".gap h3")) == ["noon to 2 pm"]
    expect office.texts(css(".gap li p")) == ["Bo could stay until 2 pm"]
    booth.assign(ann, shift(booth.grill, 12, 14))
    expect booth.roster_hours() == 6
  })
}

test "a yes makes one shift of the old hours and the new" with test_tabs {
  play(() => {
    (booth, ann) = grill_all_day()
    booth.put_down(ann, shift(booth.grill, 8, 10))
    booth.ask(ann, shift(booth.grill, 10, 12))
    send_answer(ann, questions(ann)[0], true)
    skip_to_saturday(12)
    office = booth.organizer.open_tab("/plan")
    office.click("Ann")
    expect office.texts(css("dialog li > *")) == ["Grill", "8 am to noon", "Didn't come"]
  })
}

// ## Someone with two offers

// The grill needs one all day. Ann is confirmed for 8 to 10, and proposed for 12 to 2 from another
// offer, which she made first.
fn ann_with_two_offers() -> (TestBooth, TestClient) {
  (booth, ann) = grill_all_day()
  offer(ann, any_hours(2, 12, 14))
  booth.put_down(ann, shift(booth.grill, 8, 10))
  (booth, ann)
}

test "a gap lists someone with two offers once, and both screens total their whole day"
    with test_tabs {
  play(() => {
    (booth, ann) = ann_with_two_offers()
    booth.confirm_all()
    office = booth.organizer.open_tab("/plan")
    expect office.texts(css(".gap li div > *")) == ["Ann could stay until noon", "6 hours in all"]
    office.click("Ask Ann: Grill, 10 am to noon")
    expect office.texts(css(".gap li"))
      == ["There's nobody else to ask. A new offer could fill it."]

    phone = ann.open_tab("/")
    expect phone.texts(css(".question hgroup > *")) == [
      "Could you stay until noon on Saturday, March 6?",
      "Grill is short from 10 am to noon. That would make it 6 hours.",
    ]
    phone.click("Yes, I can")
    expect booth.roster_hours() == 6 and first_offer(ann).terms == any_hours(4, 8, 12)
  })
}

test "a gap orders people by their hours under that offer, and not by their whole day"
    with test_tabs {
  play(() => {
    (booth, ann) = grill_all_day()
    booth.need(booth.till, 8, 10, 1)
    booth.put_down(joined("Bo"), shift(booth.till, 8, 10))
    booth.put_down(ann, shift(booth.grill, 9, 10))
    booth.put_down(ann, shift(booth.grill, 11, 14))
    office = booth.organizer.open_tab("/plan")
    expect office.texts(css(".gap h3")) == ["8 am to 9 am", "10 am to 11 am"]
    expect office.texts(css(".gap:last-child li div > *")) == [
      "Ann could stay until 11 am",
      "5 hours in all",
      "Bo could stay until 11 am",
      "3 hours in all",
    ]
  })
}

test "hours that someone has yet to answer for aren't suggested, but asking isn't refused" {
  play(() => {
    (booth, ann) = ann_with_two_offers()
    (later, extra) = (copy ann.send(Server.offers.mine())[1], shift(booth.grill, 10, 12))
    booth.confirm_all()
    booth.ask(ann, extra)
    expect booth.day_plan().gaps[0].suggestions.is_empty()
    booth.organizer.send(asking(later.id, later.terms, extra))
    expect questions(ann).size == 2
  })
}

test "an answer is refused once a shift from another offer has changed, but only on that day"
    with test_tabs {
  play(() => {
    (booth, ann) = ann_with_two_offers()
    office = booth.organizer.open_tab("/plan")
    expect office.texts(css(".gap li div > *")) == ["Ann could stay until noon", "6 hours in all"]
    office.click("Ask Ann: Grill, 10 am to noon")
    phone = ann.open_tab("/")
    expect booth.roster_hours() == 2
      and phone.has_text(css(".question"), "That would make it 4 hours.")

    // Her press is on its way when the other shift is confirmed.
    booth.organizer.send(Server.days.add(sunday, booth.day().open, saturday))
    terms = any_hours(1, 8, 9)
    sundays = ann.send(Server.offers.make(sunday, terms))
    phone.set_network(:late_request(2s))
    (button, is_sunday) = (each("Yes, I can", "Sorry, I can't"), each(false, true))
    phone.click(button)
    if is_sunday {
      booth.organizer.send(Server.shifts.assign(sundays, Seen.of(terms), shift(booth.grill, 8, 9)))
    } else {
      booth.confirm_all()
    }

    wait(15s)
    if not is_sunday {
      expect booth.roster_hours() == 4
        and phone.has_text(css(".question"), "That would make it 6 hours.")
      phone.click(button)
    }

    expect phone.count(css(".question")) == 0
    expect first_offer(ann).shifts
      == [shift(booth.grill, 8, if button == "Yes, I can" { 12 } else { 10 })]
  })
}

test "a question counts the hours that were worked under a withdrawn offer" with test_tabs {
  play(() => {
    (booth, ann) = ann_with_two_offers()
    skip_to_saturday(9)
    withdraw_offer(ann)
    office = booth.organizer.open_tab("/plan")
    expect office.texts(css(".gap li div > *")) == ["Ann could start at 10 am", "5 hours in all"]
    office.click("Confirm and ask Ann: Grill, 10 am to noon")
    phone = ann.open_tab("/")
    expect phone.has_text(css(".question"), "That would make it 5 hours.")
    phone.click("Yes, I can")
    expect booth.roster_hours() == 5
  })
}
