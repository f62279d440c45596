// One Saturday, on the server and in model.tests. Each call here is made on both, and they have to
// agree on whether it's allowed.
import calls { CallError, Edit, Seen }
import server/scenarios { TestClient }
import ../share/hours { Span }
import ../share/terms { Shift, Terms }
import ./club { TestBooth, asking, questions, saturday, send_answer }
import ./cuts { Cut }
import ./days
import ./model { LostHour, Model, ModelOffer, hours_of }
import ./moves { Move }
import ./offers
import ./requests { Question }
import ./shifts { Proposal }

pub data Saturday {
  booth: TestBooth,
  members: List<TestClient>,
  model: Model,
  old_screen: List<Proposal> = [],
  old_moves: List<Move> = [],
  old_question: (Span, List<Cut>)? = none,
  is_clock_set_back: Bool = false,
}

// Expects the call to succeed if it's allowed, and otherwise to get a mutation's own refusal, and
// not the 500 of a broken rule. A refusal with `or_code` counts too.
pub fn agrees<T: Owned>(is_allowed: Bool, or_code: Str? = none, send: fn() -> T fails CallError) {
  _ = send() catch e {
    expect not is_allowed
      and (e.kind is :invalid | :not_found or (or_code is some(code) and e.code == code))
    return
  }

  expect is_allowed
}

pub fn Saturday.make(edit self, volunteer: Int, terms: Terms) {
  id = @members[volunteer].send(Server.offers.make(saturday, terms)) catch e {
    expect e.kind is :invalid
    ""
  }

  expect @model.make(ModelOffer { id, volunteer, terms }) == (id != "")
}

pub fn Saturday.assign(edit self, at: Int, chosen: Shift) {
  offer = copy @model.offers[at]
  assigning = Server.shifts.assign(offer.id, Seen.of(offer.terms), chosen)
  is_allowed = @model.confirm(at, offer.terms, chosen)
  agrees(is_allowed, () => @booth.organizer.send(assigning))
}

// Whatever the app proposes, it has to let the organizer confirm.
pub fn Saturday.confirm_all(edit self) {
  proposals = @booth.proposals()
  expect @confirm_in_model(proposals)
  @booth.confirm(proposals)
}

pub fn Saturday.confirm_in_model(edit self, proposals: [Proposal]) -> Bool {
  var model = copy @model
  for it in proposals {
    if not model.confirm(@position_of(it.offer_id), it.terms, it.shift) { return false }
  }

  @model = model
  true
}

// Whatever the app suggests, it has to let the organizer ask for.
pub fn Saturday.ask_suggested(edit self, which: Int) {
  day_plan = @booth.day_plan()
  suggestions = day_plan.gaps.flat_map(gap => copy gap.suggestions)
  if suggestions.is_empty() { return }
  (offer_id, extra) =
    (suggestions[which % suggestions.size].offer_id, suggestions[which % suggestions.size].extra)
  planned = day_plan.offers.first_where(it => it.id == offer_id) else never
  expect @model.ask(@position_of(offer_id), extra, proposed: planned.proposed)
  @booth.organizer.send(asking(offer_id, planned.terms, extra, proposed: planned.proposed))
}

// A request as its volunteer read it, and how things stood then.
pub data ReadRequest { question: Question, volunteer: Int, model: Model }

// The request may be one that's no longer shown, as it would be on an old screen. This is none if
// nobody has been asked.
pub fn Saturday.read_request(self, which: Int) -> ReadRequest? {
  asked = @model.offers.filter(it => it.request is not none)
  if asked.is_empty() { return none }
  offer = asked[which % asked.size]
  question = questions(@members[offer.volunteer]).first_where(it => it.offer_id == offer.id)
    else Question {
      offer_id: offer.id,
      shifts: [],
      extra: offer.request else never,
      hours_in_all: 0,
    }

  ReadRequest { question, volunteer: offer.volunteer, model: @model }
}

pub fn Saturday.answer(edit self, request: ReadRequest, is_yes: Bool) {
  ReadRequest { question, volunteer, model } = request
  is_allowed = @model.answer(@position_of(question.offer_id), model, is_yes)
  agrees(is_allowed, or_code: "changed_elsewhere", () => {
    send_answer(@members[volunteer], question, is_yes)
  })

  if is_allowed and is_yes {
    expect @model.day_of(volunteer).size == question.hours_in_all
  }
}

pub fn Saturday.suggested_moves(self) -> List<Move> {
  @booth.day_plan().gaps.flat_map(gap => copy gap.moves)
}

pub fn Saturday.move_one_of(edit self, choices: [Move], which: Int) {
  if choices.is_empty() { return }
  move = choices[which % choices.size]
  is_allowed = @model.move(@position_of(move.offer_id), move.terms, move.from_job_id, move.to)
  agrees(is_allowed, () => @booth.organizer.send(Server.moves.make(Seen.of(move))))
}

pub fn Saturday.set_minimum(edit self, job_id: Str, minimum: Int) {
  @model.minimums[job_id] = minimum
  @booth.set_minimum(job_id, minimum)
}

pub fn Saturday.set_need(edit self, needed: Shift, people: Int) {
  is_allowed = @model.set_need(needed, people)
  agrees(is_allowed, () => @booth.need(needed.job_id, needed.span.from, needed.span.to, people))
}

// Returns no cuts if the hours are refused.
pub fn Saturday.question(self, open: Span) -> List<Cut> {
  lost = @model.lost_hours(open)
  is_allowed = lost.all(it => it.hour >= @model.now)
  listed = @booth.cuts_for(open.from, open.to) catch e {
    expect not is_allowed and e.kind is :invalid
    return []
  }

  expect is_allowed and hours_lost(listed) == lost
  listed
}

pub fn Saturday.change_hours(edit self, open: Span, listed: List<Cut>) {
  changing = Server.days.change_hours(saturday, Seen.of(listed), Edit.of(@model.open, open))
  is_allowed = @model.change_hours(open, hours_lost(listed))
  agrees(is_allowed, () => @booth.organizer.send(changing))
}

// Old screens still name the job, and may be used once it's back.
pub fn Saturday.replace_till(edit self) {
  is_allowed = @model.remove_job(@booth.till)
  agrees(is_allowed, () => @booth.remove_job(@booth.till))
  if not is_allowed { return }

  @booth.till = @booth.add_job("Till")
  @set_need(Shift { job_id: @booth.till, span: @model.open }, 1)
}

pub fn Saturday.position_of(self, offer_id: Str) -> Int {
  @model.offers.find_where(it => it.id == offer_id) else never
}

pub fn Saturday.shown(self, offer: ModelOffer) -> offers.OwnOffer? {
  @members[offer.volunteer].send(Server.offers.mine()).first_where(it => it.id == offer.id)
}

fn hours_lost(listed: [Cut]) -> List<LostHour> {
  listed
    .flat_map(cut => {
      volunteer = ["Ann", "Bo", "Cy", "Di"].find(cut.name) else never
      hours_of(cut.lost.span).map(hour => LostHour {
        hour,
        volunteer,
        job_id: cut.lost.job_id,
        begins_stretch: hour == cut.lost.span.from,
      })
    })
    .sorted()
}
