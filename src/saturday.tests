// Plays a drawn Saturday on the server and on model.tests. They have to allow and refuse the same
// calls (saturday_calls.tests), and the server's answers have to be right after each
// (saturday_checks.tests).
import calls { Edit, Seen }
import server/scenarios { kill, move_clock, start }
import ../share/hours { Span }
import ../share/terms { Shift, Terms, any_hours, shift }
import ./account { joined }
import ./club { asking, open_booth, saturday, skip_to_saturday }
import ./main { play }
import ./model { Model, hours_of }
import ./moves { Move }
import ./offers
import ./roster
import ./saturday_calls { Saturday, agrees }
import ./saturday_checks { check_answers }
import ./shifts

type Call =
  | make
  | change
  | withdraw
  | withdraw_for
  | assign
  | cancel
  | remove_missed
  | confirm_all
  | open_screen
  | confirm_old_screen
  | ask
  | ask_suggested
  | say_yes
  | say_no
  | move
  | move_suggested
  | move_old_screen
  | set_minimum
  | set_need
  | change_hours
  | change_hours_unasked
  | accept_old_question
  | replace_till
  | wait_an_hour
  | correct_time_zone
  | restart

type Few = Int where 0 <= it <= 2
type Several = Int where 0 <= it <= 5

// Each call uses the fields that it needs. `which` picks a member, an offer or a suggestion.
data Step { call: Call, which: Several, start: Several, more: Few, count: Few, is_grill: Bool }

// The booth opens at 8 and closes at 14, so some of these run past the end.
fn Step.span(self) -> Span { Span { from: 8 + @start, to: 9 + @start + @more } }

// The new hours start from 8 to 10, and end from 11 to 15.
fn Step.open(self) -> Span { Span { from: 8 + @count, to: 15 - @more - @start / 2 } }

test "the server allows just what a plain model does" (steps: [Step; 40]) with scenarios {
  set_time_limit(120s)
  play(() => {
    var day = begin()
    take_steps(edit day, steps)
  })
}

// Here every other call is a move, since few days of the test above have anyone to move.
test "a short-handed day goes as it does in the model" (steps: [(Step, Few); 12]) with scenarios {
  set_time_limit(120s)
  play(() => {
    var day = begin_short_handed()
    for (step, kind) in steps {
      moving: [Call] = [:move, :move_suggested, :move_old_screen]
      take_steps(edit day, [step, Step { ..step, call: moving[kind] }])
    }
  })
}

// Here every other call changes the hours, on a day that begins with shifts to cut.
test "a day whose hours keep changing goes as it does in the model" (steps: [(Step, Few); 8])
    with scenarios {
  set_time_limit(120s)
  play(() => {
    var day = begin_short_handed()
    for (step, kind) in steps {
      changing: [Call] = [:open_screen, :accept_old_question, :change_hours]
      take_steps(edit day, [Step { ..step, call: changing[kind] }, step])
    }
  })
}

// Here the day's hours change and then an offer does, so many run past one end of the day.
test "offers are changed on a shortened day as they are in the model" (steps: [(Step, Step); 5])
    with scenarios {
  set_time_limit(120s)
  play(() => {
    var day = begin_short_handed()
    for (first, second) in steps {
      take_steps(edit day, [
        Step { ..first, call: :change_hours },
        Step { ..second, call: :change },
        first,
      ])
    }
  })
}

// Here someone is asked each time, and a call comes between their question and their answer. Ann
// begins with a shift from her second offer.
test "late answers go as they do in the model" (steps: [(Step, Few); 6]) with scenarios {
  set_time_limit(120s)
  play(() => {
    var day = begin()
    day.assign(1, shift(day.booth.grill, 12, 13))
    for (step, kind) in steps {
      late: [Call] = [step.call, :confirm_all, :cancel]
      take_steps(edit day, [Step { ..step, call: :ask_suggested }])
      if day.read_request(step.start) is some(request) {
        take_steps(edit day, [Step { ..step, call: late[kind] }])
        day.answer(request, step.count > 0)
      }

      check_answers(day)
    }
  })
}

fn take_steps(edit day: Saturday, steps: [Step]) {
  for step in steps {
    worked = roster_by_hour(day).filter(it => it.hour < day.model.now)
    take_step(edit day, step)
    check_answers(day)

    // Whatever the model allows, only "Didn't come" takes a worked hour off the roster.
    left = roster_by_hour(day)
    expect step.call is :remove_missed or worked.all(it => left.has(it))
  }
}

data RosterHour { name: Text, job_id: Text, hour: Int }

fn roster_by_hour(day: Saturday) -> List<RosterHour> {
  day.booth.organizer.send(Server.roster.list()).flat_map(entry => {
    hours_of(entry.span).map(hour => RosterHour { name: entry.name, job_id: entry.job.id, hour })
  })
}

// It's 8 am, each job needs one person all day, and Ann has two offers an hour apart.
fn begin() -> Saturday {
  model = Model { now: 8, open: Span { from: 8, to: 14 } }
  var day = Saturday { booth: open_booth(), members: [joined("Ann"), joined("Bo")], model }
  skip_to_saturday(8)
  day.set_need(shift(day.booth.grill, 8, 14), 1)
  day.set_need(shift(day.booth.till, 8, 14), 1)
  day.make(0, any_hours(2, 8, 10))
  day.make(0, any_hours(1, 11, 13))
  day.make(1, any_hours(2, 9, 13))
  day
}

// The grill has three places and can run with one. Ann, Bo and Cy are at it, and nobody is at the
// till, which can't run without two. Di is still to be confirmed.
fn begin_short_handed() -> Saturday {
  var day = begin()
  (grill, till) = (copy day.booth.grill, copy day.booth.till)
  day.members += [joined("Cy"), joined("Di")]
  day.make(2, any_hours(6, 8, 14))
  day.make(3, any_hours(2, 8, 14))
  day.set_need(shift(grill, 8, 14), 3)
  for at, (from, to) in [(8, 10), (11, 12), (9, 11), (8, 14)] {
    day.assign(at, shift(grill, from, to))
  }

  day.set_need(shift(till, 8, 14), 2)
  day.set_minimum(grill, 1)
  day.set_minimum(till, 2)
  day.old_moves = day.suggested_moves()
  day
}

fn take_step(edit day: Saturday, step: Step) {
  at = step.which % day.model.offers.size
  offer = copy day.model.offers[at]
  (organizer, member) = (copy day.booth.organizer, copy day.members[offer.volunteer])
  chosen = Shift {
    job_id: if step.is_grill { day.booth.grill } else { day.booth.till },
    span: step.span(),
  }

  terms = Terms {
    window: step.span(),
    most_hours: min(1 + step.count, 1 + step.more),
    ruled_out: if step.is_grill { [] } else { [day.booth.grill] },
  }

  match step.call {
    :make => day.make(step.which % 2, terms)
    :change => agrees(day.model.change(at, terms), () => {
      member.send(Server.offers.change(offer.id, Edit.of(offer.terms, terms)))
    })
    :withdraw => if day.shown(offer) is some(seen) {
      agrees(day.model.withdraw(at), () => member.send(Server.offers.withdraw(Seen.of(seen))))
    }
    :withdraw_for => if day.shown(offer) is some(seen) {
      agrees(
        day.model.withdraw(at),
        () => organizer.send(Server.offers.withdraw_for(Seen.of(seen))),
      )
    }
    :assign => day.assign(at, chosen)
    :cancel => if day.shown(offer) is some(seen) and seen.shifts.first() is some(first) {
      agrees(
        day.model.cancel(at, first),
        () => organizer.send(Server.shifts.cancel(offer.id, first)),
      )
    }
    :remove_missed => if day.shown(offer) is some(seen) and seen.shifts.first() is some(first) {
      agrees(
        day.model.remove_missed(at, first),
        () => organizer.send(Server.shifts.remove_missed(offer.id, first)),
      )
    }
    :confirm_all => day.confirm_all()
    :open_screen => {
      (day.old_screen, day.old_moves) = (day.booth.proposals(), day.suggested_moves())
      day.old_question = (step.open(), day.question(step.open()))
    }
    :confirm_old_screen => {
      old_screen = copy day.old_screen
      agrees(day.confirm_in_model(old_screen), () => {
        organizer.send(Server.shifts.confirm(saturday, Seen.of(old_screen)))
      })
    }
    :ask => agrees(day.model.ask(at, chosen), () => {
      organizer.send(asking(offer.id, offer.terms, chosen))
    })
    :ask_suggested => day.ask_suggested(step.which)
    :say_yes | :say_no => if day.read_request(step.which) is some(request) {
      day.answer(request, step.call is :say_yes)
    }
    :move => {
      from_job_id = if step.is_grill { day.booth.till } else { day.booth.grill }
      day.move_one_of([Move { offer_id: offer.id, terms: offer.terms, from_job_id, to: chosen }], 0)
    }
    :move_suggested => day.move_one_of(day.suggested_moves(), step.which)
    :move_old_screen => day.move_one_of(copy day.old_moves, step.which)
    :set_minimum => day.set_minimum(chosen.job_id, step.count)
    :set_need => day.set_need(chosen, step.count)
    :change_hours => day.change_hours(step.open(), day.question(step.open()))
    :change_hours_unasked => day.change_hours(step.open(), [])
    :accept_old_question => if copy day.old_question is some((open, listed)) {
      day.change_hours(open, listed)
    }
    :replace_till => day.replace_till()
    :wait_an_hour => if day.model.now < 12 {
      move_clock(1h)
      day.model.now += 1
    }
    :correct_time_zone => {
      day.is_clock_set_back = not day.is_clock_set_back
      day.booth.set_time_zone(
        if day.is_clock_set_back { "America/Denver" } else { "America/Chicago" }
      )
      day.model.now += if day.is_clock_set_back { -1 } else { 1 }
    }
    :restart => {
      kill()
      start([])
    }
  }
}
