// What the scenes share. A scene starts on Monday, March 1, 2027, at 3 am in Chicago.
import calls { Edit, ExportCall, Seen }
import time
import server/scenarios { Checkpoint, TestClient, becomes_true, move_clock }
import ../share/booth { Booth, Job, JobDetails }
import ../share/hours { Span }
import ../share/terms { Shift, Terms, any_hours }
import ./account { joined, signed_in }
import ./cuts { Cut }
import ./days { Day }
import ./fair
import ./jobs
import ./offers { OwnOffer }
import ./plan { DayPlan }
import ./requests { Ask, Question }
import ./roster
import ./shifts { Proposal }

pub const saturday = time.Date { year: 2027, month: 3, day: 6 }
pub const sunday = time.Date { year: 2027, month: 3, day: 7 }

// `grill` and `till` are the ids of the two jobs.
pub data TestBooth { organizer: TestClient, grill: Text, till: Text }

// Sets up a booth in Chicago that's open on Saturday from 8 am to 2 pm, and needs nobody yet.
pub fn open_booth() -> TestBooth {
  organizer = signed_in("admin")
  details = Booth {
    name: "Lions Pancakes",
    directions: "By the barn",
    time_zone: "America/Chicago",
  }

  _ = organizer.send(Server.fair.save_details(Edit.of(none, some(details))))
  grill = organizer.send(Server.jobs.add(JobDetails { name: "Grill", duties: "Flip pancakes" }))
  till = organizer.send(Server.jobs.add(JobDetails { name: "Till", duties: "" }))
  organizer.send(Server.days.add(saturday, Span { from: 8, to: 14 }, none))
  TestBooth { organizer, grill, till }
}

// From 8 to 11 the grill needs two people and the till one, and both minimums are 1. Ann and Bo
// offer those hours, but Bo won't work the till.
pub fn two_for_three_places() -> (TestBooth, TestClient, TestClient) {
  (booth, ann, bo) = (open_booth(), joined("Ann"), joined("Bo"))
  booth.need(booth.grill, 8, 11, 2)
  booth.need(booth.till, 8, 11, 1)
  booth.set_minimum(booth.grill, 1)
  booth.set_minimum(booth.till, 1)
  offer(ann, any_hours(3, 8, 11))
  offer(bo, any_hours(3, 8, 11, [booth.till]))
  (booth, ann, bo)
}

// ## The setup

pub fn TestBooth.set_time_zone(self, time_zone: Str) {
  was = @organizer.send(Server.fair.details()) else never
  _ = @organizer.send(
    Server.fair.save_details(Edit.of(some(was), some(Booth { ..was, time_zone })))
  )
}

pub fn TestBooth.all_jobs(self) -> List<Job> { @organizer.send(Server.jobs.list()) }

pub fn TestBooth.add_job(self, name: Str) -> Text {
  @organizer.send(Server.jobs.add(JobDetails { name, duties: "" }))
}

pub fn TestBooth.remove_job(self, id: Str) {
  @organizer.send(Server.jobs.remove(Seen.of(@job(id))))
}

pub fn TestBooth.rename_job(self, id: Str, name: Str) {
  was = @job(id).details()
  _ = @organizer.send(Server.jobs.change(id, Edit.of(was, JobDetails { ..was, name })))
}

pub fn TestBooth.set_minimum(self, id: Str, minimum: Int) {
  was = @job(id).details()
  _ = @organizer.send(Server.jobs.change(id, Edit.of(was, JobDetails { ..was, minimum })))
}

fn TestBooth.job(self, id: Str) -> Job { @all_jobs().first_where(it => it.id == id) else never }

pub fn TestBooth.need(self, job_id: Str, from: Int, to: Int, people: Int) {
  @organizer.send(Server.days.set_need(saturday, job_id, Span { from, to }, people))
}

pub fn TestBooth.cuts_for(self, from: Int, to: Int) -> List<Cut> {
  @organizer.send(Server.days.cuts_for(saturday, Span { from, to }))
}

pub fn TestBooth.accept_cuts(self, from: Int, to: Int, shown: List<Cut>) {
  change = Edit.of(@day().open, Span { from, to })
  _ = @organizer.send(Server.days.change_hours(saturday, Seen.of(shown), change))
}

// Accepts whatever that cuts.
pub fn TestBooth.change_hours(self, from: Int, to: Int) {
  @accept_cuts(from, to, @cuts_for(from, to))
}

// ## What an organizer sees

pub fn TestBooth.day(self) -> Day { @organizer.send(Server.days.list())[0] }

pub fn TestBooth.day_plan(self) -> DayPlan {
  @organizer.send(Server.plan.for_day(saturday)) else never
}

// The hours of work that the plan leaves missing from the minimums.
pub fn TestBooth.hours_below_minimum(self) -> Int {
  @day_plan().gaps.sum(gap => gap.people_below_minimum * gap.span.length())
}

pub fn TestBooth.roster_hours(self) -> Int {
  @organizer.send(Server.roster.list()).sum(it => it.hours)
}

// Returns lines such as "Ann Grill 8-12", by name and then by time. With a `name`, it leaves out
// everyone else.
pub fn TestBooth.roster_lines(self, name: Str? = none) -> List<Text> {
  @organizer.send(Server.roster.list())
    .filter(entry => name is none or name == entry.name)
    .sorted_by(entry => copy entry.name)
    .map(entry => "{entry.name} {entry.job.name} {entry.span.from}-{entry.span.to}")
}

pub fn TestBooth.proposals(self) -> List<Proposal> {
  @day_plan().offers
    .flat_map(it => it.proposed.map(shift => Proposal { offer_id: it.id, terms: it.terms, shift }))
}

// Returns the oldest offer's first.
pub fn TestBooth.proposed_shifts(self) -> List<Shift> { @proposals().map(it => copy it.shift) }

// ## Offers and shifts

pub fn TestBooth.confirm(self, proposals: List<Proposal>) {
  @organizer.send(Server.shifts.confirm(saturday, Seen.of(proposals)))
}

pub fn TestBooth.confirm_all(self) { @confirm(@proposals()) }

pub fn TestBooth.assign(self, member: TestClient, shift: Shift) {
  offered = first_offer(member)
  @organizer.send(Server.shifts.assign(offered.id, Seen.of(offered.terms), shift))
}

// The member offers just this shift's hours, and is confirmed for it.
pub fn TestBooth.put_down(self, member: TestClient, worked: Shift, date: time.Date = saturday) {
  terms = any_hours(worked.span.length(), worked.span.from, worked.span.to)
  id = member.send(Server.offers.make(date, terms))
  @organizer.send(Server.shifts.assign(id, Seen.of(terms), worked))
}

pub fn offer(member: TestClient, offered: Terms) {
  _ = member.send(Server.offers.make(saturday, offered))
}

pub fn first_offer(member: TestClient) -> OwnOffer { member.send(Server.offers.mine())[0] }

pub fn change_offer(member: TestClient, offered: Terms) {
  was = first_offer(member)
  _ = member.send(Server.offers.change(was.id, Edit.of(was.terms, offered)))
}

pub fn withdraw_offer(member: TestClient) {
  member.send(Server.offers.withdraw(Seen.of(first_offer(member))))
}

// Returns each hour of the shifts with its job, in the shifts' order.
pub fn hour_by_hour(worked: [Shift]) -> List<(Int, Text)> {
  worked.flat_map(it => {
    List.filled_by(it.span.to - it.span.from, offset => (it.span.from + offset, copy it.job_id))
  })
}

// ## Requests to stay longer

// The call that asks for extra hours, and confirms the `proposed` shifts that they build on.
pub fn asking(offer_id: Str, seen: Terms, extra: Shift, proposed: [Shift] = []) -> ExportCall<()> {
  Server.requests.ask(Seen.of(Ask { offer_id, terms: seen, proposed, extra }))
}

// Asks under the member's first offer, and confirms none of its proposals.
pub fn TestBooth.ask(self, member: TestClient, extra: Shift) {
  offered = first_offer(member)
  @organizer.send(asking(offered.id, offered.terms, extra))
}

// Asks as a gap's card does, which confirms that offer's proposals too.
pub fn TestBooth.confirm_and_ask(self, member: TestClient, extra: Shift) {
  id = copy first_offer(member).id
  planned = copy (@day_plan().offers.first_where(it => it.id == id) else never)
  @organizer.send(asking(id, planned.terms, extra, proposed: planned.proposed))
}

pub fn questions(member: TestClient) -> List<Question> { member.send(Server.requests.mine()) }

pub fn send_answer(member: TestClient, shown: Question, is_yes: Bool) {
  member.send(Server.requests.answer(Seen.of(shown), is_yes))
}

// ## The clock and the mail

// Moves a scene that has just started to a moment after this hour on Saturday.
pub fn skip_to_saturday(hour: Int) { move_clock(1h * (5 * 24 + hour - 3)) }

// Returns who got each email and its news, by name and then in the order that they were sent.
pub fn news_since(since: Checkpoint) -> List<(Text, Text)> {
  since.outgoing_calls("MAIL")
    .map(mail => (Text(mail.header("To").cut('@').0), Text(mail.body.cut_text("\n\nThe latest").0)))
    .sorted_by(((name, _)) => name.lower_ascii())
}

pub fn was_told(name: Str, since: Checkpoint, words: Str) -> Bool {
  to_them: Text = "MAIL {name}@example.com"
  becomes_true(20s, () => since.outgoing_calls(to_them).any(mail => mail.body.contains(words)))
}
