// The pieces of a drawn day, for the tests that call the planner and the gaps without a server.
import ../share/terms { Shift, any_hours, shift }
import ./assignment { Assignment }

pub type TestJob = grill | till | sink
pub type Small = Int where 0 <= it <= 5

pub data Stretch { job: TestJob, start: Small, more: Small }

pub data Wish {
  stretch: Stretch,
  more_hours: Small,
  is_picky: Bool,
  confirmed: Stretch,
  proposed: Stretch,
}

pub fn Stretch.as_shift(self) -> Shift { shift(@job.name, 8 + @start, 9 + @start + @more) }

// The earlier proposal needn't fit, since the offer or the needs may have changed.
pub fn Wish.as_assignment(self) -> Assignment {
  Shift { job_id, span } = @stretch.as_shift()
  terms = any_hours(1 + @more_hours, span.from, span.to, if @is_picky { [job_id] } else { [] })
  confirmed: List<Shift> = [@confirmed.as_shift()]
  Assignment {
    offer_id: "",
    terms,
    confirmed: if terms.allows(confirmed) { confirmed } else { [] },
    proposed: [@proposed.as_shift()],
  }
}

pub fn jobs_at(shifts: [Shift], hour: Int) -> List<Text> {
  shifts.filter(it => it.span.from <= hour and hour < it.span.to).map(it => copy it.job_id)
}

pub fn people_at(shifts: [Shift], job_id: Str, hour: Int) -> Int {
  jobs_at(shifts, hour).count(it => it == job_id)
}
