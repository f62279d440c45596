// The days of the fair, and how many people each job needs in each of their hours.
import calls { Edit, Seen }
import json { Json }
import time
import server/backend { Now, Staff, Tx, User }
import ../share/headcounts { Headcount, Headcounts }
import ../share/hours { Hour, Span, other_cuts }
import ../share/terms { Shift }
import ../share/wording
import ./access
import ./cuts { Cut }
import ./fair
import ./jobs
import ./letters
import ./news
import ./saved_offer { Slot }
import ./state { SavedDay, State }

pub data Day {
  key date: time.Date,
  open: Span,
  needs: Headcounts,
  first_open_hour: Hour,             // The hours before this are over.
  open_places: Headcounts,           // Those in the hours to come that nobody is confirmed for.
  minimums: Headcounts,              // Each job's minimum, or its need in an hour that needs fewer.
  places_below_minimum: Headcounts,  // The open places that a job can't run without.
}

// A page that's open over an upgrade still reads the field by its old name.
pub Day is Json { places_below_minimum as "vital_places" }

// Whether the booth is open for the whole shift, and has a place for it that's still to come.
pub fn Day.has_place_for(self, shift: Shift) -> Bool {
  claim if result {
    every hour in shift.span.from..shift.span.to { @open_places.at(shift.job_id, hour) > 0 }
  }

  @open.contains(shift.span) and @open_places.has_room_for(shift)
}

// Whether a job would still have its minimum with one fewer of the people who are `working`.
pub fn Day.can_spare(self, working: Headcounts, job_id: Str, hour: Int) -> Bool {
  working.at(job_id, hour) > @minimums.at(job_id, hour)
}

pub fn find(db: State, date: time.Date) -> SavedDay {
  db.days.get(date) else fail calls.not_found("The booth isn't open on {wording.day(date)}.")
}

// The saved day, with what follows from the clock and the confirmed shifts.
pub fn as_of(db: State, date: time.Date, now: Moment) -> Day {
  claim if succeeds {
    result.date == date and db.days.row(date)?.open == result.open
  }

  claim if succeeds {
    every slot: Slot {
      if slot.date == date and result.open_places.at(slot.job_id, slot.hour) > 0 {
        db.crew(slot).size < db.need(slot)
      }
    }
  }

  claim if succeeds {
    every slot: Slot {
      if slot.date == date {
        result.minimums.at(slot.job_id, slot.hour) == db.minimum(slot)
      }
    }
  }

  claim if succeeds {
    every slot: Slot {
      if slot.date == date and result.places_below_minimum.at(slot.job_id, slot.hour) > 0 {
        db.crew(slot).size < db.minimum(slot) and slot.hour >= fair.first_open_hour(db, date, now)
      }
    }
  }

  SavedDay { open, needs } = find(db, date)
  first_open_hour = fair.first_open_hour(db, date, now)
  confirmed = access.confirmed_shifts(db, date)
  open_places = needs.left_after(confirmed).between(first_open_hour, 24)
  minimums = needs.capped(job_id => db.jobs.get(job_id)?.minimum else 0)
  places_below_minimum = minimums.left_after(confirmed).between(first_open_hour, 24)
  Day { date, open, needs, first_open_hour, open_places, minimums, places_below_minimum }
}

pub fn check_open(day: SavedDay, hours: [Int]) {
  claim succeeds == every hour in hours { day.open.has(hour) }

  if not hours.all(hour => day.open.has(hour)) {
    fail calls.invalid("The booth is only open from {wording.span(day.open)} that day.")
  }
}

export query list(_: User, db: State, now: Now) -> List<Day> {
  db.days.all().keys().map(date => as_of(db, date, now))
}

export query one(_: Staff, db: State, now: Now, date: time.Date) -> Day { as_of(db, date, now) }

// The new day starts with the needs of the day that it's `like`.
export mutation add(
  _: Staff,
  edit db: State,
  now: Now,
  date: time.Date,
  open: Span,
  like: time.Date?,
) {
  if db.booth is none {
    fail calls.invalid("Save the booth's name and time zone first.")
  }

  if db.days.has(date) {
    fail calls.invalid("That day has already been added.", field: "date")
  }

  if fair.first_open_hour(db, date, now) >= open.to {
    fail calls.invalid("That day is already over.", field: "date")
  }

  needs = if like is some(other) { find(db, other).needs } else { Headcounts {} }
  db.days.insert(date, SavedDay { open, needs: needs.between(open.from, open.to) })
}

// What would be lost if the day had these hours.
export query cuts_for(
  organizer: Staff,
  db: State,
  now: Now,
  date: time.Date,
  open: Span,
) -> List<Cut> {
  cuts.find(db, organizer, date, open, now)
}

// `seen` has the cuts that the organizer has agreed to, which are none until they've been asked.
export mutation change_hours(
  organizer: Staff,
  edit db: State,
  edit tx: Tx,
  date: time.Date,
  seen: Seen<List<Cut>>,
  change: Edit<Span>,
) -> Span {
  claim if succeeds { db.is_planned_from(old db) and db.is_safe_after(old db) }
  claim if succeeds {
    db.days.row(date)?.open == result and db.is_trimmed_from(old db, date, result)
  }

  claim if succeeds { db.keeps_worked_hours(old db, old tx.now) }

  // Nobody loses an hour, on any day, that the organizer wasn't shown.
  claim if succeeds {
    every id: Text {
      every slot: Slot {
        if (old db).fills(id, slot) and not db.fills(id, slot) {
          slot.date == date and any cut in seen.value { cut.lists(old db, id, slot) }
        }
      }
    }
  }

  day = find(db, date)
  open = change.over(day.open)
  if cuts.find(db, organizer, date, open, tx.now) != seen.value {
    fail calls.invalid("Nothing was saved. Have another look at the hours that would be lost.")
      .with_code(other_cuts)
  }

  cuts.trim_shifts(organizer, edit db, date, open)
  db.days.put(date, SavedDay { open, needs: day.needs.between(open.from, open.to) })
  cuts.tell_volunteers(db, edit tx, date, open, seen.value)
  open
}

export mutation set_need(
  _: Staff,
  edit db: State,
  date: time.Date,
  job_id: Text,
  span: Span,
  people: Headcount,
) {
  var day = find(db, date)
  jobs.check_exists(db, job_id)
  check_open(day, span.hours())
  day.needs.set(Shift { job_id, span }, people)
  db.days.put(date, day)
}

// Calls off a day, or clears away one that's over. Its offers and shifts go with it.
export mutation remove(organizer: Staff, edit db: State, edit tx: Tx, seen: Seen<Day>) {
  claim if succeeds { db.is_safe_after(old db) }

  day = as_of(db, seen.value.date, tx.now)
  seen.check_unchanged(day)
  var expecting_to_come = Set<Text>()
  rows = access.offers_on(db, organizer, day.date)
  for done, row in rows {
    invariant every id: Text {
      db.offers.row(id) is none or identical(db.offers.row(id), (old db).offers.row(id))
    }

    invariant every earlier in 0..done { db.offers.row(rows[earlier].id) is none }

    if not row.offer.is_withdrawn and row.offer.terms.window.to > day.first_open_hour {
      expecting_to_come.add(row.volunteer_id)
    }

    db.offers.remove(row.id)
  }

  for volunteer_id in expecting_to_come {
    letters.tell(edit tx, volunteer_id, news.day_removed(day.date))
  }

  db.drafts.remove(day.date)
  db.days.remove(day.date)
  proof state.crews_gain_nobody(old db, db)
}
