// NOTES.md's rules for one day, written an hour at a time and without the app's helpers.
// saturday.tests plays the same calls here and on the server. Each method that's named for a call
// returns whether the call is allowed, and changes nothing if it isn't.
import ../share/hours { Span }
import ../share/terms { Shift, Terms }

pub data ModelOffer {
  id: Text,
  volunteer: Int,
  terms: Terms,
  job_at: Map<Int, Text> = Map(),  // by hour
  request: Shift? = none,
  declined: List<Int> = [],
  is_withdrawn: Bool = false,
}

pub data Model {
  now: Int,
  open: Span,
  needs: Map<(Text, Int), Int> = Map(),  // by job and hour
  minimums: Map<Text, Int> = Map(),      // by job
  offers: List<ModelOffer> = [],
}

pub fn hours_of(span: Span) -> List<Int> {
  List.filled_by(span.to - span.from, it => span.from + it)
}

fn is_in(hour: Int, span: Span) -> Bool { span.from <= hour < span.to }

fn fits(job_at: Map<Int, Text>, terms: Terms) -> Bool {
  job_at.size <= terms.most_hours
    and job_at.all((hour, job_id) => is_in(hour, terms.window) and not terms.ruled_out.has(job_id))
}

pub fn Model.open_places(self, job_id: Str, hour: Int) -> Int {
  working = @offers.count(offer => offer.job_at.get(hour) == job_id)
  if hour < @now { 0 } else { max(0, (@needs.get((Text(job_id), hour)) else 0) - working) }
}

// How many more confirmed people the job has than its minimum. It's below 0 if it can't run.
pub fn Model.above_minimum(self, job_id: Str, hour: Int) -> Int {
  minimum = min(@minimums.get(job_id) else 0, @needs.get((Text(job_id), hour)) else 0)
  @offers.count(offer => offer.job_at.get(hour) == job_id) - minimum
}

pub fn Model.places_below_minimum(self, job_id: Str, hour: Int) -> Int {
  if hour < @now { 0 } else { max(0, -@above_minimum(job_id, hour)) }
}

pub fn Model.may_move(self, offer: ModelOffer, from_job_id: Str, to: Shift) -> Bool {
  not offer.is_withdrawn
    and not offer.terms.ruled_out.has(to.job_id)
    and hours_of(to.span).all(hour => {
      offer.job_at.get(hour) == from_job_id
        and @above_minimum(from_job_id, hour) >= 1
        and @places_below_minimum(to.job_id, hour) > 0
    })
}

// Whether the shift is needed, and the volunteer has no other job then.
fn Model.could_work(self, volunteer: Int, shift: Shift) -> Bool {
  hours_of(shift.span).all(hour => {
    @open_places(shift.job_id, hour) > 0
      and not @offers.any(offer => offer.volunteer == volunteer and offer.job_at.has(hour))
  })
}

fn Model.is_in_another_offer(self, offer: ModelOffer, hour: Int) -> Bool {
  @offers.any(other => {
    other.volunteer == offer.volunteer
      and other.id != offer.id
      and not other.is_withdrawn
      and is_in(hour, other.terms.window)
  })
}

// `had` has the hours that it offered before a change.
fn Model.may_offer(self, offer: ModelOffer, had: List<Int> = []) -> Bool {
  offered = hours_of(offer.terms.window)
  not offer.is_withdrawn
    and fits(offer.job_at, offer.terms)
    and offered.any(hour => hour >= @now)
    and offered.all(hour => is_in(hour, @open) or had.has(hour))
    and not offered.any(hour => @is_in_another_offer(offer, hour))
}

fn Model.may_ask(self, offer: ModelOffer, extra: Shift) -> Bool {
  (asked, window) = (hours_of(extra.span), offer.terms.window)
  declined = @offers.filter(it => it.volunteer == offer.volunteer).flat_map(it => copy it.declined)
  is_at_hand = if offer.job_at.size == 0 {
    window.from <= extra.span.to and extra.span.from <= window.to
  } else {
    offer.job_at.has(extra.span.from - 1) or offer.job_at.has(extra.span.to)
  }

  is_at_hand
    and asked.size <= 2
    and not offer.is_withdrawn
    and not offer.terms.ruled_out.has(extra.job_id)
    and @could_work(offer.volunteer, extra)
    and not asked.any(hour => declined.has(hour) or @is_in_another_offer(offer, hour))
}

pub fn Model.open_request(self, offer: ModelOffer) -> Shift? {
  if offer.request is some(extra) and @may_ask(offer, extra) { extra } else { none }
}

// Each hour that someone is confirmed for under any offer, with its job.
pub fn Model.day_of(self, volunteer: Int) -> List<(Int, Text)> {
  @offers
    .filter(offer => offer.volunteer == volunteer)
    .flat_map(offer => offer.job_at.map((hour, job_id) => (hour, copy job_id)))
    .sorted()
}

pub data LostHour { hour: Int, volunteer: Int, job_id: Text, begins_stretch: Bool }

pub LostHour is Ordered

// The confirmed hours that these opening hours leave out, in order.
pub fn Model.lost_hours(self, open: Span) -> List<LostHour> {
  @offers
    .flat_map(offer => offer.job_at.map((hour, job_id) => LostHour {
      hour,
      volunteer: offer.volunteer,
      job_id,
      begins_stretch: is_in(hour - 1, open) or offer.job_at.get(hour - 1) != job_id,
    }))
    .filter(it => not is_in(it.hour, open))
    .sorted()
}

// ## The calls

pub fn Model.make(edit self, offer: ModelOffer) -> Bool {
  if not @may_offer(offer) { return false }
  @offers.push(offer)
  true
}

pub fn Model.change(edit self, at: Int, terms: Terms) -> Bool {
  had = hours_of(@offers[at].terms.window)
  if not @may_offer(ModelOffer { ..@offers[at], terms }, had: had) { return false }
  @offers[at].terms = terms
  true
}

pub fn Model.withdraw(edit self, at: Int) -> Bool {
  now = @now
  edit offer = @offers[at]
  if not offer.is_withdrawn { offer.job_at.retain((hour, _) => hour < now) }
  offer.is_withdrawn = true
  offer.declined.clear()
  true
}

pub fn Model.confirm(edit self, at: Int, seen: Terms, shift: Shift) -> Bool {
  var offer = copy @offers[at]
  for hour in hours_of(shift.span) { offer.job_at[hour] = shift.job_id }
  is_as_seen = offer.terms == seen and not offer.is_withdrawn
  if not (is_as_seen and fits(offer.job_at, seen) and @could_work(offer.volunteer, shift)) {
    return false
  }

  @offers[at] = offer
  true
}

pub fn Model.cancel(edit self, at: Int, shift: Shift) -> Bool {
  dropped = hours_of(shift.span).filter(hour => hour >= @now)
  @offers[at].job_at.retain((hour, _) => not dropped.has(hour))
  not dropped.is_empty()
}

pub fn Model.remove_missed(edit self, at: Int, shift: Shift) -> Bool {
  if hours_of(shift.span).any(hour => hour >= @now) { return false }
  @offers[at].job_at.retain((hour, _) => not is_in(hour, shift.span))
  true
}

pub fn Model.move(edit self, at: Int, seen: Terms, from_job_id: Str, to: Shift) -> Bool {
  if @offers[at].terms != seen or not @may_move(@offers[at], from_job_id, to) { return false }
  for hour in hours_of(to.span) { @offers[at].job_at[hour] = to.job_id }
  true
}

// Only a request that the organizer could see stands in the way.
pub fn Model.ask(edit self, at: Int, extra: Shift, proposed: [Shift] = []) -> Bool {
  if @open_request(@offers[at]) is not none { return false }
  var asked = copy self
  for shift in proposed {
    if not asked.confirm(at, @offers[at].terms, shift) { return false }
  }

  if not asked.may_ask(asked.offers[at], extra) { return false }
  @offers = asked.offers
  @offers[at].request = extra
  true
}

// `shown` is how things stood when the volunteer's screen showed the request.
pub fn Model.answer(edit self, at: Int, shown: Model, is_yes: Bool) -> Bool {
  (volunteer, extra) =
    (@offers[at].volunteer, shown.open_request(shown.offers[at]) else return false)
  if @open_request(@offers[at]) != extra or @day_of(volunteer) != shown.day_of(volunteer) {
    return false
  }

  edit offer = @offers[at]
  offer.request = none
  if not is_yes {
    offer.declined += hours_of(extra.span)
    return true
  }

  for hour in hours_of(extra.span) { offer.job_at[hour] = extra.job_id }
  was = offer.terms.window
  offer.terms.window = Span { from: min(was.from, extra.span.from), to: max(was.to, extra.span.to) }
  offer.terms.most_hours = max(Int(offer.terms.most_hours), Int(offer.job_at.size))
  true
}

pub fn Model.set_need(edit self, shift: Shift, people: Int) -> Bool {
  if not hours_of(shift.span).all(hour => is_in(hour, @open)) { return false }
  for hour in hours_of(shift.span) { @needs[(copy shift.job_id, hour)] = people }
  true
}

pub fn Model.change_hours(edit self, open: Span, listed: [LostHour]) -> Bool {
  lost = @lost_hours(open)
  if lost != listed or lost.any(it => it.hour < @now) { return false }
  for edit offer in @offers { offer.job_at.retain((hour, _) => is_in(hour, open)) }
  @open = open
  @needs.retain((key, _) => is_in(key.1, open))
  true
}

pub fn Model.remove_job(edit self, job_id: Str) -> Bool {
  if @offers.any(offer => offer.job_at.any((_, it) => it == job_id)) { return false }
  @needs.retain((key, _) => key.0 != job_id)
  @minimums.retain((id, _) => id != job_id)
  for edit offer in @offers {
    if offer.request?.job_id == job_id { offer.request = none }
  }

  true
}
