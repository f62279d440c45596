// What has to be true of the server's answers after each of a drawn Saturday's calls.
import ../share/hours { Span }
import ../share/terms { shift }
import ./club { hour_by_hour, questions }
import ./days { Day }
import ./model { Model, ModelOffer, hours_of }
import ./moves { Move }
import ./offers
import ./plan { DayPlan }
import ./saturday_calls { Saturday }

pub fn check_answers(day: Saturday) {
  for volunteer in 0..day.members.size {
    offers_are_as_in_the_model(day, volunteer)
    questions_are_as_in_the_model(day, volunteer)
  }

  places_are_as_in_the_model(day)

  day_plan = day.booth.day_plan()
  planned = with_every_proposal_confirmed(day, day_plan)
  nobody_is_wanted_while_closed(day_plan, day.model.open)
  totals_count_the_whole_day(day, day_plan, planned)
  nobody_is_spare_while_a_job_cant_run(day_plan, planned)
  gaps_say_what_is_below_the_minimum(day_plan, planned)
  no_gap_suggests_anyone_twice(day, day_plan)
  gaps_have_the_best_moves(day_plan, day.model)
}

// ## What a member sees

fn offers_are_as_in_the_model(day: Saturday, volunteer: Int) {
  listed = day.model.offers.filter(
    it => it.volunteer == volunteer and (not it.is_withdrawn or it.job_at.size > 0)
  )
  shown = day.members[volunteer].send(Server.offers.mine()).sorted_by(it => day.position_of(it.id))
  expect shown.map(it => (copy it.id, copy it.terms, it.is_withdrawn, hour_by_hour(it.shifts)))
    == listed.map(it => (copy it.id, copy it.terms, it.is_withdrawn, hours_worked(it)))
}

fn questions_are_as_in_the_model(day: Saturday, volunteer: Int) {
  asked = day.model.offers
    .filter(it => it.volunteer == volunteer)
    .filter_map(it => some((copy it.id, hours_worked(it), try day.model.open_request(it))))
  expect questions(day.members[volunteer])
      .map(it => (copy it.offer_id, hour_by_hour(it.shifts).sorted(), copy it.extra))
    == asked
}

fn hours_worked(offer: ModelOffer) -> List<(Int, Text)> {
  offer.job_at.map((hour, job_id) => (hour, copy job_id)).sorted()
}

fn places_are_as_in_the_model(day: Saturday) {
  Day { open_places, places_below_minimum, .. } = day.booth.day()
  for job_id in [copy day.booth.grill, copy day.booth.till] {
    expect List.filled_by(24, hour => open_places.at(job_id, hour))
      == List.filled_by(24, hour => day.model.open_places(job_id, hour))
    expect List.filled_by(24, hour => places_below_minimum.at(job_id, hour))
      == List.filled_by(24, hour => day.model.places_below_minimum(job_id, hour))
  }
}

// ## The plan

// Expects the model to allow them all. The checks below call what this returns `planned`.
fn with_every_proposal_confirmed(day: Saturday, day_plan: DayPlan) -> Model {
  var planned = copy day.model
  for offer in day_plan.offers {
    for it in offer.proposed {
      expect planned.confirm(day.position_of(offer.id), offer.terms, it)
    }
  }

  planned
}

fn nobody_is_wanted_while_closed(day_plan: DayPlan, open: Span) {
  wanted = day_plan.offers.flat_map(it => it.confirmed + it.proposed)
    + day_plan.offers.filter_map(it => copy it.request)
    + day_plan.gaps.flat_map(gap => gap.suggestions.map(it => copy it.extra))
  expect hour_by_hour(wanted).all(it => open.from <= it.0 < open.to)
}

fn totals_count_the_whole_day(day: Saturday, day_plan: DayPlan, planned: Model) {
  for offer in day_plan.offers {
    expect offer.hours_that_day == planned.day_of(volunteer_of(day, offer.id)).size
  }
}

// A job that their offer rules out doesn't count.
fn nobody_is_spare_while_a_job_cant_run(day_plan: DayPlan, planned: Model) {
  for offer in day_plan.offers {
    for (hour, job_id) in hour_by_hour(offer.proposed) {
      could_do = day_plan.jobs.filter(job => not offer.terms.ruled_out.has(job.id))
      expect planned.above_minimum(job_id, hour) <= 0
        or could_do.all(job => planned.places_below_minimum(job.id, hour) == 0)
    }
  }
}

fn gaps_say_what_is_below_the_minimum(day_plan: DayPlan, planned: Model) {
  for gap in day_plan.gaps {
    expect hours_of(gap.span)
      .all(hour => planned.places_below_minimum(gap.job_id, hour) == gap.people_below_minimum)
  }
}

fn no_gap_suggests_anyone_twice(day: Saturday, day_plan: DayPlan) {
  for gap in day_plan.gaps {
    suggested = gap.suggestions.map(it => volunteer_of(day, it.offer_id))
    expect Set.of(suggested).size == suggested.size
  }
}

fn volunteer_of(day: Saturday, offer_id: Str) -> Int {
  day.model.offers[day.position_of(offer_id)].volunteer
}

fn gaps_have_the_best_moves(day_plan: DayPlan, model: Model) {
  for gap in day_plan.gaps {
    expect gap.moves
      == if gap.people_below_minimum > 0 { best_moves(model, gap.job_id, gap.span) } else { [] }
  }
}

// Lists every move that's allowed, best first, and keeps the first for each of three people. The
// members are in the order of their names.
fn best_moves(model: Model, job_id: Str, gap: Span) -> List<Move> {
  var ranked = List<((Int, Int, Int), Move)>()
  for offer in model.offers {
    for from in gap.from..gap.to {
      from_job_id = offer.job_at.get(from) else continue
      for until in from + 1..=gap.to {
        to = shift(job_id, from, until)
        if not model.may_move(offer, from_job_id, to) { continue }
        move = Move { offer_id: offer.id, terms: offer.terms, from_job_id, to }
        ranked.push(((from - until, offer.volunteer, from), move))
      }
    }
  }

  var best = List<Move>(), listed = Set<Int>()
  for ((_, volunteer, _), move) in ranked.sorted_by(it => it.0) {
    if best.size < 3 and listed.add(volunteer) { best.push(move) }
  }

  best
}
