// Finds the gaps that a plan leaves, and who could help with each by working a little longer.
import json { Json }
import ../share/headcounts { Headcounts }
import ../share/hours { Span }
import ../share/terms { Shift, total_hours }
import ./assignment { Assignment }
import ./moves { Move }
import ./shortlist

const most_extra_hours = 2

pub data Suggestion { volunteer_id: Text, offer_id: Text, extra: Shift }

// A stretch in which one job is short of the same number of `people`. Of those, it can't run
// without `people_below_minimum`.
pub data Gap {
  job_id: Text,
  span: Span,
  people: Int,
  people_below_minimum: Int,
  moves: List<Move>,
  suggestions: List<Suggestion>,
}

// A page that's open over an upgrade still reads the field by its old name.
pub Gap is Json { people_below_minimum as "vital" }

// Someone who might stay longer under one offer, though never in the hours that are `off_limits`.
// volunteer_day.stet says which those are.
pub data Candidate { volunteer_id: Text, offer: Assignment, off_limits: List<Span> = [] }

// Whether it's reasonable to ask them for these hours.
pub fn Candidate.could_take(self, extra: Shift) -> Bool {
  (window, span) = (@offer.terms.window, extra.span)
  span.length() <= most_extra_hours
    and not @offer.terms.ruled_out.has(extra.job_id)
    and @offer.could_add(span)
    and (window.touches(span) or window.overlaps(span))
    and not @off_limits.any(other => other.overlaps(span))
}

// What nobody must be asked for, in plain hours and without the helpers that `could_take` calls.
pub proof fn requests_do_no_harm(candidate: Candidate, extra: Shift, hour: Int) {
  require candidate.could_take(extra)
  require extra.span.from <= hour < extra.span.to
  claim extra.span.to - extra.span.from <= 2
  claim every job_id in candidate.offer.terms.ruled_out { extra.job_id != job_id }
  claim every shift in candidate.offer.confirmed + candidate.offer.proposed {
    not (shift.span.from <= hour < shift.span.to)
  }

  claim every span in candidate.off_limits + candidate.offer.busy {
    not (span.from <= hour < span.to)
  }
}

// Whether it's for some of the gap's hours, and goes to someone who could take it.
spec fn Suggestion.suits(self, job_id: Str, gap: Span, candidates: [Candidate]) -> Bool {
  @extra.job_id == job_id and gap.contains(@extra.span) and any candidate in candidates {
    candidate.volunteer_id == @volunteer_id
      and candidate.offer.offer_id == @offer_id
      and candidate.could_take(@extra)
  }
}

// `below_minimum` has the `missing` places that a job can't run without. Gaps that have some come
// first, and then the earliest. Only those are worth moving someone for, so only they get
// `moves_into`.
pub fn find(
  missing: Headcounts,
  below_minimum: Headcounts,
  candidates: [Candidate],
  moves_into: fn(Shift) -> List<Move>,
) -> List<Gap> {
  claim every gap in result {
    every it in gap.suggestions { it.suits(gap.job_id, gap.span, candidates) }
  }

  claim every gap in result { gap.suggestions.all_distinct(it => it.volunteer_id) }

  var gaps = List<Gap>()
  for job_id, hourly in missing.by_job {
    var from = 0
    for to in 1..=24 {
      below = below_minimum.at(job_id, from)
      if to < 24 and hourly[to] == hourly[from] and below_minimum.at(job_id, to) == below {
        continue
      }

      if hourly[from] > 0 {
        span = Span { from, to }
        gaps.push(Gap {
          job_id,
          span,
          people: hourly[from],
          people_below_minimum: below,
          moves: if below > 0 { moves_into(Shift { job_id, span }) } else { [] },
          suggestions: suggest(job_id, span, candidates),
        })
      }

      from = to
    }
  }

  gaps.sorted_by(gap => (gap.people_below_minimum == 0, gap.span.from))
}

// The most that the candidate at `position` could add to a gap.
data Option { suggestion: Suggestion, position: Int, offer_starts: Int, hours_planned: Int }

// Suggests each person once, for the most hours, then the earliest, and then under the offer that's
// earlier in the day. Whoever could cover the most comes first, and then whoever is working the
// least under that offer.
fn suggest(job_id: Str, gap: Span, candidates: [Candidate]) -> List<Suggestion> {
  claim every it in result { it.suits(job_id, gap, candidates) }
  claim result.all_distinct(it => it.volunteer_id)

  var options = List<Option>()
  for position, candidate in candidates {
    Candidate { volunteer_id, offer, .. } = candidate
    extra = longest_extra(job_id, gap, candidate) else continue
    options.push(Option {
      suggestion: Suggestion { volunteer_id, offer_id: offer.offer_id, extra },
      position,
      offer_starts: offer.terms.window.from,
      hours_planned: total_hours(offer.shifts()),
    })
  }

  listed = shortlist.pick(
    options,
    it => copy it.suggestion.volunteer_id,
    it => (-it.hours_added(), it.suggestion.extra.span.from, it.offer_starts, it.hours_planned),
    it => (-it.hours_added(), it.hours_planned, it.position),
  )
  listed.map(it => copy it.suggestion)
}

fn Option.hours_added(self) -> Int { @suggestion.extra.span.length() }

fn longest_extra(job_id: Str, gap: Span, candidate: Candidate) -> Shift? {
  claim if result is some(extra) {
    extra.job_id == job_id and gap.contains(extra.span) and candidate.could_take(extra)
  }

  for length in reverse 1..most_extra_hours + 1 {
    for from in gap.hours().filter(hour => hour + length <= gap.to) {
      extra = Shift { job_id, span: Span { from, to: from + length } }
      if candidate.could_take(extra) { return extra }
    }
  }

  none
}
