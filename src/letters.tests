import calls { Seen }
import server/scenarios { PeerResponse, checkpoint, day, move_clock, set_peer, wait }
import ../share/hours { Span }
import ../share/terms { any_hours, shift }
import ../share/wording
import ./account { joined }
import ./club {
  first_offer, news_since, offer, open_booth, saturday, skip_to_saturday, sunday, was_told,
  withdraw_offer,
}
import ./main { play }
import ./days
import ./model { hours_of }
import ./offers
import ./people { invited }
import ./shifts

test "a member hears of a confirmed or canceled shift, and organizers of a dropped one"
    with scenarios {
  play(() => {
    (booth, ann, since) = (open_booth(), joined("Ann"), checkpoint())
    booth.need(booth.till, 8, 11, 1)
    offer(ann, any_hours(3, 8, 14))
    booth.confirm_all()
    expect was_told(
      "Ann",
      since,
      "You're confirmed for Till from 8 am to 11 am on Saturday, March 6.",
    )

    booth.organizer.send(Server.shifts.cancel(first_offer(ann).id, shift(booth.till, 8, 11)))
    expect was_told("Ann", since, "You're no longer down for Till from 8 am to 11 am")

    booth.confirm_all()
    withdraw_offer(ann)
    expect was_told("admin", since, "Ann has withdrawn from Till from 8 am to 11 am")
  })
}

test "a letter about a shift that's under way names just the hours that are given up"
    with scenarios {
  play(() => {
    (booth, ann, since) = (open_booth(), joined("Ann"), checkpoint())
    booth.need(booth.till, 8, 11, 1)
    offer(ann, any_hours(3, 8, 14))
    booth.confirm_all()
    skip_to_saturday(9)
    if each(true, false) {
      booth.organizer.send(Server.shifts.cancel(first_offer(ann).id, shift(booth.till, 8, 11)))
      expect was_told("Ann", since, "You're no longer down for Till from 9 am to 11 am")
    } else {
      withdraw_offer(ann)
      expect was_told("admin", since, "Ann has withdrawn from Till from 9 am to 11 am")
    }
  })
}

test "someone who is confirmed again isn't then told that they're no longer down" with scenarios {
  play(() => {
    (booth, ann, since) = (open_booth(), joined("Ann"), checkpoint())
    booth.need(booth.till, 8, 11, 1)
    offer(ann, any_hours(3, 8, 11))
    booth.confirm_all()
    expect was_told("Ann", since, "You're confirmed")

    set_peer("smtp", :down)
    booth.organizer.send(Server.shifts.cancel(first_offer(ann).id, shift(booth.till, 8, 11)))
    wait(30m)
    set_peer("smtp", :ok)
    booth.confirm_all()
    wait(30m)
    last = copy (since.outgoing_calls("MAIL Ann@example.com").last() else never)
    lines = last.body.lines().filter(line => line.starts_with("You're"))
    expect lines.last()
      == "You're confirmed for Till from 8 am to 11 am on Saturday, March 6. Thank you!"
  })
}

test "someone whose offer is withdrawn for them is told which, and what they're still expected for"
    with scenarios {
  play(() => {
    (booth, ann) = (open_booth(), joined("Ann"))
    booth.need(booth.grill, 8, 14, 1)
    (has_other_offer, is_past_ten) = each((true, false), (true, true), (false, false))
    if has_other_offer { offer(ann, any_hours(2, 8, 10)) }
    offer(ann, any_hours(2, 12, 14))
    booth.confirm_all()
    wait(30s)
    if is_past_ten {
      skip_to_saturday(10)
      move_clock(5m)
    }

    (since, second) = (checkpoint(), copy (ann.send(Server.offers.mine()).last() else never))
    booth.organizer.send(Server.offers.withdraw_for(Seen.of(second)))
    wait(30s)
    var news = "An organizer has withdrawn your offer for noon to 2 pm on Saturday, March 6."
    news += " You're no longer down for Grill from noon to 2 pm."
    if has_other_offer and not is_past_ten {
      news += " You're still expected for Grill from 8 am to 10 am."
    }

    expect news_since(since).filter(it => it.0 == "Ann").map(it => copy it.1) == [news]
  })
}

test "a withdrawal during a shift names each job that's lost, and each that's kept" with scenarios {
  play(() => {
    (booth, ann) = (open_booth(), joined("Ann"))
    booth.need(booth.grill, 8, 14, 1)
    booth.need(booth.till, 8, 14, 1)
    for (from, switch, to) in [(8, 10, 11), (11, 12, 14)] {
      terms = any_hours(to - from, from, to)
      id = ann.send(Server.offers.make(saturday, terms))
      for worked in [shift(booth.grill, from, switch), shift(booth.till, switch, to)] {
        booth.organizer.send(Server.shifts.assign(id, Seen.of(terms), worked))
      }
    }

    wait(30s)
    skip_to_saturday(9)
    move_clock(5m)
    since = checkpoint()
    booth.organizer.send(Server.offers.withdraw_for(Seen.of(first_offer(ann))))
    wait(30s)
    expect booth.roster_hours() == 4
    for_organizers = "Ann has withdrawn from Grill from 9 am to 10 am on Saturday, March 6"
      + " and Till from 10 am to 11 am on Saturday, March 6."
    for_ann = "An organizer has withdrawn your offer for 8 am to 11 am on Saturday, March 6."
      + " You're no longer down for Grill from 9 am to 10 am or Till from 10 am to 11 am."
      + " You're still expected for Grill from 11 am to noon and Till from noon to 2 pm."
    expect news_since(since) == [("admin", for_organizers), ("Ann", for_ann)]
  })
}

type Duty = free | grill | till
type Clock = Int where 7 <= it <= 14
type OneOfThree = Int where 0 <= it <= 2

// Ann makes three offers of two hours each, and `duties` has her job for each hour from 8.
test "that email gives just the hours that she loses, and just those that she keeps that day" (
  duties: [Duty; 6],
  which: OneOfThree,
  now: Clock,
) with scenarios {
  set_time_limit(120s)
  play(() => {
    (booth, ann, bo) = (open_booth(), joined("Ann"), joined("Bo"))
    booth.need(booth.grill, 8, 14, 2)
    booth.need(booth.till, 8, 14, 1)
    booth.organizer.send(Server.days.add(sunday, booth.day().open, saturday))
    booth.put_down(ann, shift(booth.till, 8, 14), date: sunday)
    booth.put_down(bo, shift(booth.grill, 8, 14))
    for from in [12, 8, 10] {
      terms = any_hours(2, from, from + 2)
      id = ann.send(Server.offers.make(saturday, terms))
      for hour in [from + 1, from] {
        if duties[hour - 8] is :free { continue }
        worked =
          shift(if duties[hour - 8] is :grill { booth.grill } else { booth.till }, hour, hour + 1)
        booth.organizer.send(Server.shifts.assign(id, Seen.of(terms), worked))
      }
    }

    wait(30s)
    skip_to_saturday(now)
    (since, gone) = (checkpoint(), copy ann.send(Server.offers.mine())[which])
    booth.organizer.send(Server.offers.withdraw_for(Seen.of(gone)))
    wait(30s)
    [(_, news)] = news_since(since).filter(it => it.0 != "admin") else panic("one email was due")
    expect news.contains("{wording.span(gone.terms.window)} on Saturday, March 6")

    to_come = [8, 9, 10, 11, 12, 13]
      .map(hour => (hour, duties[hour - 8]))
      .filter(it => it.0 >= now and it.1 != :free)
    (lost, kept) = news.cut_text("still expected")
    expect duties_in(lost) == to_come.filter(it => (it.0 - 8) / 2 == which)
    expect duties_in(kept else "") == to_come.filter(it => (it.0 - 8) / 2 != which)
    expect (kept is none) == duties_in(kept else "").is_empty()
  })
}

// Reads back each hour that some news gives a job for, in the order that it gives them.
fn duties_in(news: Str) -> List<(Int, Duty)> {
  var found = List<(Int, Span, Duty)>()
  for (name, duty) in [("Grill", Duty.grill), ("Till", Duty.till)] {
    for from in 8..14 {
      for to in from + 1..=14 {
        span = Span { from, to }
        at = news.find_bytes("{name} from {wording.span(span)}") else continue
        found.push((at, span, duty))
      }
    }
  }

  found.sorted_by(it => it.0).flat_map(it => hours_of(it.1).map(hour => (hour, it.2)))
}

test "only the organizers hear that someone has withdrawn, and not one who is disabled"
    with scenarios {
  play(() => {
    (booth, ann, _, (_, olga_id)) =
      (open_booth(), joined("Ann"), joined("Bo"), invited("olga", :organizer))
    booth.need(booth.till, 8, 11, 1)
    offer(ann, any_hours(3, 8, 14))
    booth.confirm_all()
    wait(20s)
    is_olga_disabled = each(false, true)
    if is_olga_disabled {
      booth.organizer.send(Server.people.set_disabled(olga_id, true))
    }

    move_clock(day * 4 + 9h)  // to noon on Friday
    since = checkpoint()
    withdraw_offer(ann)
    wait(1m)
    news = "Ann has withdrawn from Till from 8 am to 11 am on Saturday, March 6."
    told: List<Text> = if is_olga_disabled { ["admin"] } else { ["admin", "olga"] }
    expect news_since(since) == told.map(name => (copy name, Text(news)))
  })
}

test "someone who is demoted while their mail is waiting gets only their own news" with scenarios {
  play(() => {
    (booth, ann, (olga, olga_id)) = (open_booth(), joined("Ann"), invited("olga", :organizer))
    booth.need(booth.till, 8, 11, 2)
    offer(ann, any_hours(3, 8, 14))
    offer(olga, any_hours(3, 8, 14))
    set_peer("smtp", :down)
    booth.confirm_all()
    withdraw_offer(ann)
    booth.organizer.send(Server.people.set_role(olga_id, :member))

    since = checkpoint()
    set_peer("smtp", :ok)
    wait(30m)
    expect news_since(since).filter(it => it.0 == "olga").map(it => copy it.1)
      == ["You're confirmed for Till from 8 am to 11 am on Saturday, March 6. Thank you!"]
  })
}

type Event = relay_flips | role_flips | account_flips | ann_withdraws

test "news of someone else only reaches a person who is still an organizer" (events: [Event; 10])
    with scenarios {
  set_time_limit(120s)
  play(() => {
    (booth, ann, (_, olga_id)) = (open_booth(), joined("Ann"), invited("olga", :organizer))
    booth.need(booth.till, 8, 11, 1)
    var is_down = false, is_organizer = true, is_disabled = false
    for event in events {
      since = checkpoint()
      match event {
        :relay_flips => {
          is_down = not is_down
          set_peer("smtp", if is_down { :down } else { :ok }, optional: true)
        }
        :role_flips => {
          is_organizer = not is_organizer
          booth.organizer.send(
            Server.people.set_role(olga_id, if is_organizer { :organizer } else { :member })
          )
        }
        :account_flips => {
          is_disabled = not is_disabled
          booth.organizer.send(Server.people.set_disabled(olga_id, is_disabled))
        }
        :ann_withdraws => {
          offer(ann, any_hours(3, 8, 14))
          booth.confirm_all()
          withdraw_offer(ann)
        }
      }

      wait(if is_down { 1s } else { 30s })
      is_told = not since.outgoing_calls("MAIL olga@example.com").is_empty()
      may_be_told = is_organizer and not is_disabled
      expect may_be_told or not is_told
      if event is :ann_withdraws and not is_down { expect is_told == may_be_told }
    }
  })
}

type Relay = up | slow | down
type Minutes = Int where 0 <= it <= 15

// How the relay is doing when a piece of news is saved, and how long it is until the next.
data Spell { relay: Relay, minutes: Minutes }

test "all of a member's news arrives, and never after something newer" (spells: [Spell; 6])
    with scenarios {
  set_time_limit(120s)
  play(() => {
    (booth, ann, since) = (open_booth(), joined("Ann"), checkpoint())
    booth.need(booth.till, 8, 14, 1)
    offer(ann, any_hours(1, 8, 14))
    var news = List<Text>()
    for index, spell in spells {
      response: PeerResponse = match spell.relay {
        :up => :ok
        :slow => :slow(20s)
        :down => :down
      }

      set_peer("smtp", response, optional: true)
      worked = shift(booth.till, 8 + index / 2, 9 + index / 2)
      if index % 2 == 0 {
        booth.assign(ann, worked)
        news.push("confirmed for Till from {wording.span(worked.span)}")
      } else {
        booth.organizer.send(Server.shifts.cancel(first_offer(ann).id, worked))
        news.push("no longer down for Till from {wording.span(worked.span)}")
      }

      wait(1m * spell.minutes)
    }

    set_peer("smtp", :ok, optional: true)
    wait(30m)

    // A letter may repeat earlier news, as long as it doesn't end there.
    var read = List<Int>(), endings = List<Int>()
    for letter in since.outgoing_calls("MAIL Ann@example.com") {
      told = letter.body.lines().filter_map(line => news.find_where(it => line.contains(it)))
      read += told.filter(it => not read.has(it)).map(it => Int(it))
      endings.push(told.last() else panic("every letter has news"))
    }

    expect read == [0, 1, 2, 3, 4, 5] and endings == endings.sorted()
  })
}
