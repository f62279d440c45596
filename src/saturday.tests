// Plays a drawn Saturday on the server and on model.tests. They have to allow and refuse the same
// calls, and show the same offers, shifts, requests, open places and moves after each.
import calls { CallError, Edit, Seen }
import server/scenarios { TestClient, kill, move_clock, start }
import ../share/hours { Span }
import ../share/terms { Shift, Terms, any_hours, shift }
import ./account { joined }
import ./club {
  TestBooth, asking, hour_by_hour, open_booth, questions, saturday, send_answer, skip_to_saturday,
}
import ./cuts { Cut }
import ./days { Day }
import ./main { play }
import ./model { LostHour, Model, ModelOffer, hours_of }
import ./moves { Move }
import ./offers
import ./plan { DayPlan }
import ./requests { Question }
import ./roster
import ./shifts { Proposal }

type Call =
  | make
  | change
  | withdraw
  | withdraw_for
  | assign
  | cancel
  | remove_missed
  | confirm_all
  | open_screen
  | confirm_old_screen
  | ask
  | ask_suggested
  | say_yes
  | say_no
  | move
  | move_suggested
  | move_old_screen
  | set_minimum
  | set_need
  | change_hours
  | change_hours_unasked
  | accept_old_question
  | replace_till
  | wait_an_hour
  | correct_time_zone
  | restart

type Few = Int where 0 <= it <= 2
type Several = Int where 0 <= it <= 5

// Each call uses the fields that it needs. `which` picks a member, an offer or a suggestion.
data Step { call: Call, which: Several, start: Several, more: Few, count: Few, is_grill: Bool }

// The booth opens at 8 and closes at 14, so some of these run past the end.
fn Step.span(self) -> Span { Span { from: 8 + @start, to: 9 + @start + @more } }

// The new hours start from 8 to 10, and end from 11 to 15.
fn Step.open(self) -> Span { Span { from: 8 + @count, to: 15 - @more - @start / 2 } }

data Saturday {
  booth: TestBooth,
  members: List<TestClient>,
  model: Model,
  old_screen: List<Proposal> = [],
  old_moves: List<Move> = [],
  old_question: (Span, List<Cut>)? = none,
  is_clock_set_back: Bool = false,
}

test "the server allows just what a plain model does" (steps: [Step; 40]) with scenarios {
  set_time_limit(120s)
  play(() => {
    var day = begin()
    day.take_steps(steps)
  })
}

// Here every other call is a move, since few days of the test above have anyone to move.
test "a short-handed day goes as it does in the model" (steps: [(Step, Few); 12]) with scenarios {
  set_time_limit(120s)
  play(() => {
    var day = begin_short_handed()
    for (step, kind) in steps {
      moving: [Call] = [:move, :move_suggested, :move_old_screen]
      day.take_steps([step, Step { ..step, call: moving[kind] }])
    }
  })
}

// Here every other call changes the hours, on a day that begins with shifts to cut.
test "a day whose hours keep changing goes as it does in the model" (steps: [(Step, Few); 8])
    with scenarios {
  set_time_limit(120s)
  play(() => {
    var day = begin_short_handed()
    for (step, kind) in steps {
      changing: [Call] = [:open_screen, :accept_old_question, :change_hours]
      day.take_steps([Step { ..step, call: changing[kind] }, step])
    }
  })
}

// Here the day's hours change and then an offer does, so many run past one end of the day.
test "offers are changed on a shortened day as they are in the model" (steps: [(Step, Step); 5])
    with scenarios {
  set_time_limit(120s)
  play(() => {
    var day = begin_short_handed()
    for (first, second) in steps {
      day.take_steps([
        Step { ..first, call: :change_hours },
        Step { ..second, call: :change },
        first,
      ])
    }
  })
}

// Here someone is asked each time, and a call comes between their question and their answer. Ann
// begins with a shift from her second offer.
test "late answers go as they do in the model" (steps: [(Step, Few); 6]) with scenarios {
  set_time_limit(120s)
  play(() => {
    var day = begin()
    day.assign(1, shift(day.booth.grill, 12, 13))
    for (step, kind) in steps {
      late: [Call] = [step.call, :confirm_all, :cancel]
      day.take_steps([Step { ..step, call: :ask_suggested }])
      day.answer(step.start, step.count > 0, meanwhile: [Step { ..step, call: late[kind] }])
      day.compare()
    }
  })
}

fn Saturday.take_steps(edit self, steps: [Step]) {
  for step in steps {
    worked = @roster().filter(it => it.hour < @model.now)
    @take_step(step)
    @compare()

    // Whatever the model allows, only "Didn't come" takes a worked hour off the roster.
    left = @roster()
    expect step.call is :remove_missed or worked.all(it => left.has(it))
  }
}

// It's 8 am, each job needs one person all day, and Ann has two offers an hour apart.
fn begin() -> Saturday {
  model = Model { now: 8, open: Span { from: 8, to: 14 } }
  var day = Saturday { booth: open_booth(), members: [joined("Ann"), joined("Bo")], model }
  skip_to_saturday(8)
  day.set_need(shift(day.booth.grill, 8, 14), 1)
  day.set_need(shift(day.booth.till, 8, 14), 1)
  day.make(0, any_hours(2, 8, 10))
  day.make(0, any_hours(1, 11, 13))
  day.make(1, any_hours(2, 9, 13))
  day
}

// The grill has three places and can run with one. Ann, Bo and Cy are at it, and nobody is at the
// till, which can't run without two. Di is still to be confirmed.
fn begin_short_handed() -> Saturday {
  var day = begin()
  (grill, till) = (copy day.booth.grill, copy day.booth.till)
  day.members += [joined("Cy"), joined("Di")]
  day.make(2, any_hours(6, 8, 14))
  day.make(3, any_hours(2, 8, 14))
  day.set_need(shift(grill, 8, 14), 3)
  for at, (from, to) in [(8, 10), (11, 12), (9, 11), (8, 14)] {
    day.assign(at, shift(grill, from, to))
  }

  day.set_need(shift(till, 8, 14), 2)
  day.set_minimum(grill, 1)
  day.set_minimum(till, 2)
  day.old_moves = day.suggested_moves()
  day
}

// Expects the call to succeed if it's allowed, and otherwise to get a mutation's own refusal, and
// not the 500 of a broken rule.
fn agrees<T: Owned>(is_allowed: Bool, send: fn() -> T fails CallError) {
  _ = send() catch e {
    expect not is_allowed and e.kind is :invalid | :not_found
    return
  }

  expect is_allowed
}

fn Saturday.take_step(edit self, step: Step) {
  at = step.which % @model.offers.size
  offer = copy @model.offers[at]
  (organizer, member) = (copy @booth.organizer, copy @members[offer.volunteer])
  chosen = Shift {
    job_id: if step.is_grill { @booth.grill } else { @booth.till },
    span: step.span(),
  }

  terms = Terms {
    window: step.span(),
    most_hours: min(1 + step.count, 1 + step.more),
    ruled_out: if step.is_grill { [] } else { [@booth.grill] },
  }

  match step.call {
    :make => @make(step.which % 2, terms)
    :change => agrees(@model.change(at, terms), () => {
      member.send(Server.offers.change(offer.id, Edit.of(offer.terms, terms)))
    })
    :withdraw => if @shown(offer) is some(seen) {
      agrees(@model.withdraw(at), () => member.send(Server.offers.withdraw(Seen.of(seen))))
    }
    :withdraw_for => if @shown(offer) is some(seen) {
      agrees(@model.withdraw(at), () => organizer.send(Server.offers.withdraw_for(Seen.of(seen))))
    }
    :assign => @assign(at, chosen)
    :cancel => if @shown(offer) is some(seen) and seen.shifts.first() is some(first) {
      agrees(@model.cancel(at, first), () => organizer.send(Server.shifts.cancel(offer.id, first)))
    }
    :remove_missed => if @shown(offer) is some(seen) and seen.shifts.first() is some(first) {
      agrees(
        @model.remove_missed(at, first),
        () => organizer.send(Server.shifts.remove_missed(offer.id, first)),
      )
    }
    :confirm_all => @confirm_all()
    :open_screen => {
      (@old_screen, @old_moves) = (@booth.proposals(), @suggested_moves())
      @old_question = (step.open(), @question(step.open()))
    }
    :confirm_old_screen => {
      old_screen = copy @old_screen
      agrees(@confirm_in_model(old_screen), () => {
        organizer.send(Server.shifts.confirm(saturday, Seen.of(old_screen)))
      })
    }
    :ask => agrees(@model.ask(at, chosen), () => {
      organizer.send(asking(offer.id, offer.terms, chosen))
    })
    :ask_suggested => @ask_suggested(step.which)
    :say_yes | :say_no => @answer(step.which, step.call is :say_yes)
    :move => {
      from_job_id = if step.is_grill { @booth.till } else { @booth.grill }
      @move_one_of([Move { offer_id: offer.id, terms: offer.terms, from_job_id, to: chosen }], 0)
    }
    :move_suggested => @move_one_of(@suggested_moves(), step.which)
    :move_old_screen => @move_one_of(copy @old_moves, step.which)
    :set_minimum => @set_minimum(chosen.job_id, step.count)
    :set_need => @set_need(chosen, step.count)
    :change_hours => @change_hours(step.open(), @question(step.open()))
    :change_hours_unasked => @change_hours(step.open(), [])
    :accept_old_question => if copy @old_question is some((open, listed)) {
      @change_hours(open, listed)
    }
    :replace_till => @replace_till()
    :wait_an_hour => if @model.now < 12 {
      move_clock(1h)
      @model.now += 1
    }
    :correct_time_zone => {
      @is_clock_set_back = not @is_clock_set_back
      @booth.set_time_zone(if @is_clock_set_back { "America/Denver" } else { "America/Chicago" })
      @model.now += if @is_clock_set_back { -1 } else { 1 }
    }
    :restart => {
      kill()
      start([])
    }
  }
}

fn Saturday.make(edit self, volunteer: Int, terms: Terms) {
  id = @members[volunteer].send(Server.offers.make(saturday, terms)) catch e {
    expect e.kind is :invalid
    ""
  }

  expect @model.make(ModelOffer { id, volunteer, terms }) == (id != "")
}

fn Saturday.assign(edit self, at: Int, chosen: Shift) {
  offer = copy @model.offers[at]
  assigning = Server.shifts.assign(offer.id, Seen.of(offer.terms), chosen)
  is_allowed = @model.confirm(at, offer.terms, chosen)
  agrees(is_allowed, () => @booth.organizer.send(assigning))
}

// Whatever the app proposes, it has to let the organizer confirm.
fn Saturday.confirm_all(edit self) {
  proposals = @booth.proposals()
  expect @confirm_in_model(proposals)
  @booth.confirm(proposals)
}

fn Saturday.confirm_in_model(edit self, proposals: [Proposal]) -> Bool {
  var model = copy @model
  for it in proposals {
    if not model.confirm(@position_of(it.offer_id), it.terms, it.shift) { return false }
  }

  @model = model
  true
}

// Whatever the app suggests, it has to let the organizer ask for.
fn Saturday.ask_suggested(edit self, which: Int) {
  day_plan = @booth.day_plan()
  suggestions = day_plan.gaps.flat_map(gap => copy gap.suggestions)
  if suggestions.is_empty() { return }
  (offer_id, extra) =
    (suggestions[which % suggestions.size].offer_id, suggestions[which % suggestions.size].extra)
  planned = day_plan.offers.first_where(it => it.id == offer_id) else never
  expect @model.ask(@position_of(offer_id), extra, proposed: planned.proposed)
  @booth.organizer.send(asking(offer_id, planned.terms, extra, proposed: planned.proposed))
}

// The request may be one that's no longer shown, as it would be on an old screen. The calls
// `meanwhile` are made after the member has read it.
fn Saturday.answer(edit self, which: Int, is_yes: Bool, meanwhile: List<Step> = []) {
  asked = @model.offers.filter(it => it.request is not none)
  if asked.is_empty() { return }
  offer = asked[which % asked.size]
  (member, extra) = (copy @members[offer.volunteer], copy (offer.request else never))
  question = questions(member).first_where(it => it.offer_id == offer.id)
    else Question { offer_id: offer.id, shifts: [], extra, hours_in_all: 0 }
  shown = copy @model
  @take_steps(meanwhile)

  is_allowed = @model.answer(@position_of(offer.id), shown, is_yes)
  send_answer(member, question, is_yes) catch e {
    expect not is_allowed and (e.kind is :invalid | :not_found or e.code == "changed_elsewhere")
    return
  }

  expect is_allowed
  if is_yes {
    expect @model.day_of(offer.volunteer).size == question.hours_in_all
  }
}

fn Saturday.suggested_moves(self) -> List<Move> {
  @booth.day_plan().gaps.flat_map(gap => copy gap.moves)
}

fn Saturday.move_one_of(edit self, choices: [Move], which: Int) {
  if choices.is_empty() { return }
  move = choices[which % choices.size]
  is_allowed = @model.move(@position_of(move.offer_id), move.terms, move.from_job_id, move.to)
  agrees(is_allowed, () => @booth.organizer.send(Server.moves.make(Seen.of(move))))
}

fn Saturday.set_minimum(edit self, job_id: Str, minimum: Int) {
  @model.minimums[job_id] = minimum
  @booth.set_minimum(job_id, minimum)
}

fn Saturday.set_need(edit self, needed: Shift, people: Int) {
  is_allowed = @model.set_need(needed, people)
  agrees(is_allowed, () => @booth.need(needed.job_id, needed.span.from, needed.span.to, people))
}

// Returns no cuts if the hours are refused.
fn Saturday.question(self, open: Span) -> List<Cut> {
  lost = @model.lost_hours(open)
  is_allowed = lost.all(it => it.hour >= @model.now)
  listed = @booth.cuts_for(open.from, open.to) catch e {
    expect not is_allowed and e.kind is :invalid
    return []
  }

  expect is_allowed and hours_lost(listed) == lost
  listed
}

fn Saturday.change_hours(edit self, open: Span, listed: List<Cut>) {
  changing = Server.days.change_hours(saturday, Seen.of(listed), Edit.of(@model.open, open))
  is_allowed = @model.change_hours(open, hours_lost(listed))
  agrees(is_allowed, () => @booth.organizer.send(changing))
}

// Old screens still name the job, and may be used once it's back.
fn Saturday.replace_till(edit self) {
  is_allowed = @model.remove_job(@booth.till)
  agrees(is_allowed, () => @booth.remove_job(@booth.till))
  if not is_allowed { return }

  @booth.till = @booth.add_job("Till")
  @set_need(Shift { job_id: @booth.till, span: @model.open }, 1)
}

fn Saturday.position_of(self, offer_id: Str) -> Int {
  @model.offers.find_where(it => it.id == offer_id) else never
}

fn Saturday.shown(self, offer: ModelOffer) -> offers.OwnOffer? {
  @members[offer.volunteer].send(Server.offers.mine()).first_where(it => it.id == offer.id)
}

fn Saturday.compare(self) {
  for volunteer, member in @members {
    theirs = @model.offers.filter(it => it.volunteer == volunteer)
    listed = theirs.filter(it => not it.is_withdrawn or it.job_at.size > 0)
    shown = member.send(Server.offers.mine()).sorted_by(it => @position_of(it.id))
    expect shown.map(it => (copy it.id, copy it.terms, it.is_withdrawn, hour_by_hour(it.shifts)))
      == listed.map(it => (copy it.id, copy it.terms, it.is_withdrawn, hours_worked(it)))

    asked =
      theirs.filter_map(it => some((copy it.id, hours_worked(it), try @model.open_request(it))))
    expect questions(member)
        .map(it => (copy it.offer_id, hour_by_hour(it.shifts).sorted(), copy it.extra))
      == asked
  }

  Day { open_places, places_below_minimum, .. } = @booth.day()
  for job_id in [copy @booth.grill, copy @booth.till] {
    expect List.filled_by(24, hour => open_places.at(job_id, hour))
      == List.filled_by(24, hour => @model.open_places(job_id, hour))
    expect List.filled_by(24, hour => places_below_minimum.at(job_id, hour))
      == List.filled_by(24, hour => @model.places_below_minimum(job_id, hour))
  }

  @check_plan(@booth.day_plan())
}

fn Saturday.check_plan(self, day_plan: DayPlan) {
  var planned = copy @model
  for offer in day_plan.offers {
    for it in offer.proposed {
      expect planned.confirm(@position_of(offer.id), offer.terms, it)
    }
  }

  // Whatever an offer says, nobody is wanted while the booth is closed.
  wanted = day_plan.offers.flat_map(it => it.confirmed + it.proposed)
    + day_plan.offers.filter_map(it => copy it.request)
    + day_plan.gaps.flat_map(gap => gap.suggestions.map(it => copy it.extra))
  expect hour_by_hour(wanted).all(it => @model.open.from <= it.0 < @model.open.to)

  for offer in day_plan.offers {
    expect offer.hours_that_day
      == planned.day_of(@model.offers[@position_of(offer.id)].volunteer).size
  }

  // Nobody is proposed where they're spare, while a job that they could do can't run.
  for offer in day_plan.offers {
    for (hour, job_id) in hour_by_hour(offer.proposed) {
      could_do = day_plan.jobs.filter(job => not offer.terms.ruled_out.has(job.id))
      expect planned.above_minimum(job_id, hour) <= 0
        or could_do.all(job => planned.places_below_minimum(job.id, hour) == 0)
    }
  }

  for gap in day_plan.gaps {
    expect hours_of(gap.span)
      .all(hour => planned.places_below_minimum(gap.job_id, hour) == gap.people_below_minimum)
    suggested = gap.suggestions.map(it => @model.offers[@position_of(it.offer_id)].volunteer)
    expect Set.of(suggested).size == suggested.size
    expect gap.moves
      == if gap.people_below_minimum > 0 { @best_moves(gap.job_id, gap.span) } else { [] }
  }
}

// Lists every move that's allowed, best first, and keeps the first for each of three people. The
// members are in the order of their names.
fn Saturday.best_moves(self, job_id: Str, gap: Span) -> List<Move> {
  var ranked = List<((Int, Int, Int), Move)>()
  for offer in @model.offers {
    for from in gap.from..gap.to {
      from_job_id = offer.job_at.get(from) else continue
      for until in from + 1..=gap.to {
        to = shift(job_id, from, until)
        if not @model.may_move(offer, from_job_id, to) { continue }
        move = Move { offer_id: offer.id, terms: offer.terms, from_job_id, to }
        ranked.push(((from - until, offer.volunteer, from), move))
      }
    }
  }

  var best = List<Move>(), listed = Set<Int>()
  for ((_, volunteer, _), move) in ranked.sorted_by(it => it.0) {
    if best.size < 3 and listed.add(volunteer) { best.push(move) }
  }

  best
}

data RosterHour { name: Text, job_id: Text, hour: Int }

fn Saturday.roster(self) -> List<RosterHour> {
  @booth.organizer.send(Server.roster.list()).flat_map(entry => {
    hours_of(entry.span).map(hour => RosterHour { name: entry.name, job_id: entry.job.id, hour })
  })
}

fn hours_lost(listed: [Cut]) -> List<LostHour> {
  listed
    .flat_map(cut => {
      volunteer = ["Ann", "Bo", "Cy", "Di"].find(cut.name) else never
      hours_of(cut.lost.span).map(hour => LostHour {
        hour,
        volunteer,
        job_id: cut.lost.job_id,
        begins_stretch: hour == cut.lost.span.from,
      })
    })
    .sorted()
}

fn hours_worked(offer: ModelOffer) -> List<(Int, Text)> {
  offer.job_at.map((hour, job_id) => (hour, copy job_id)).sorted()
}
