// A number of people for each job and hour of one day: needed, confirmed or missing.
import ./terms { Shift }

pub type Headcount = Int where 0 <= it <= 99, "Enter a number of people from 0 to 99."

pub data Headcounts { by_job: Map<Text, [Int; 24]> = Map() }

// Returns how many of the shifts cover each job and hour.
pub fn count(shifts: [Shift]) -> Headcounts {
  claim every job_id: Text {
    every hour in 0..24 {
      result.at(job_id, hour) == shifts.count(shift => shift.fills(job_id, hour))
    }
  }

  var counts = Headcounts {}
  for shift in shifts { counts.add(shift, 1) }

  counts
}

pub fn Headcounts.at(self, job_id: Str, hour: Int) -> Int {
  require 0 <= hour < 24
  claim never panics

  if @by_job.get(job_id) is some(hourly) { hourly[hour] } else { 0 }
}

pub fn Headcounts.set(edit self, shift: Shift, people: Int) {
  edit hourly = @by_job.get_or_insert(shift.job_id, [0; 24])
  for hour in shift.span.from..shift.span.to { hourly[hour] = people }
}

pub fn Headcounts.add(edit self, shift: Shift, people: Int) {
  claim every job_id: Text {
    every hour in 0..24 {
      @at(job_id, hour)
        == (old self).at(job_id, hour) + if shift.fills(job_id, hour) { people } else { 0 }
    }
  }

  edit hourly = @by_job.get_or_insert(shift.job_id, [0; 24])
  for hour in shift.span.from..shift.span.to { hourly[hour] += people }
}

pub fn Headcounts.subtract(edit self, shifts: [Shift]) {
  claim every job_id: Text {
    every hour in 0..24 {
      @at(job_id, hour)
        == (old self).at(job_id, hour) - shifts.count(shift => shift.fills(job_id, hour))
    }
  }

  for shift in shifts { @add(shift, -1) }
}

// The sum over every job and hour, which is a number of hours of work.
pub fn Headcounts.total(self) -> Int { @by_job.values().sum(hourly => hourly.sum()) }

// The same sum, but a count that's below 0 doesn't make up for the others.
pub fn Headcounts.total_above_zero(self) -> Int {
  var total = 0
  for _, hourly in @by_job { total += hourly.sum(people => max(0, people)) }
  total
}

// Whether there's a place in every hour of the shift.
pub fn Headcounts.has_room_for(self, shift: Shift) -> Bool {
  claim result == every hour in shift.span.from..shift.span.to { @at(shift.job_id, hour) > 0 }

  shift.span.hours().all(hour => @at(shift.job_id, hour) > 0)
}

// Returns the places that are left once `shifts` are worked. A spare person leaves none.
pub fn Headcounts.left_after(self, shifts: [Shift]) -> Headcounts {
  claim every job_id: Text {
    every hour in 0..24 {
      result.at(job_id, hour)
        == max(0, @at(job_id, hour) - shifts.count(shift => shift.fills(job_id, hour)))
    }
  }

  working = count(shifts)
  @map((job_id, hour, people) => max(0, people - working.at(job_id, hour)))
}

// Returns the counts for the hours in `from..to`, with 0 for the rest.
pub fn Headcounts.between(self, from: Int, to: Int) -> Headcounts {
  claim every job_id: Text {
    every hour in 0..24 {
      result.at(job_id, hour) == if from <= hour < to { @at(job_id, hour) } else { 0 }
    }
  }

  @map((_, hour, people) => if from <= hour < to { people } else { 0 })
}

// Returns the counts, with none above its job's limit.
pub fn Headcounts.capped(self, limit: fn(Str) -> Headcount) -> Headcounts {
  claim every job_id: Text {
    every hour in 0..24 {
      result.at(job_id, hour) == min(@at(job_id, hour), limit(job_id))
    }
  }

  @map((job_id, _, people) => min(people, limit(job_id)))
}

fn Headcounts.map(self, change: fn(Str, Int, Int) -> Int) -> Headcounts {
  claim every job_id: Text {
    every hour in 0..24 {
      result.at(job_id, hour)
        == if @by_job.has(job_id) { change(job_id, hour, @at(job_id, hour)) } else { 0 }
    }
  }

  var changed = Headcounts {}
  for job_id, hourly in @by_job {
    var row = [0; 24]
    for hour, people in hourly { row[hour] = change(job_id, hour, people) }
    changed.by_job[job_id] = row
  }

  changed
}
