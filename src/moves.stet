// An organizer moves someone from a job that can spare them to one that can't run. Their hours stay
// the same, so they aren't asked.
import calls { Seen }
import extra/text_order
import server/backend { Staff, Tx }
import ../share/headcounts { Headcounts }
import ../share/terms { Shift, Terms }
import ../share/wording
import ./access { OfferRow }
import ./account
import ./days { Day }
import ./fair
import ./jobs
import ./letters
import ./news
import ./plan
import ./saved_offer { Slot }
import ./shifts
import ./shortlist
import ./state { State }

// `to` has the new job and the hours, and `terms` has the offer as the organizer saw it.
pub data Move { offer_id: Text, terms: Terms, from_job_id: Text, to: Shift }

data Option { move: Move, volunteer_id: Text }

// Suggests each person once, for their longest move within the gap, and then the earliest. The
// longest comes first, and then they go by name. `rows` has the day's offers, and `working` counts
// their shifts.
pub fn suggest(
  db: State,
  day: Day,
  rows: [OfferRow],
  working: Headcounts,
  gap: Shift,
) -> List<Move> {
  options = rows.flat_map(row => {
    possible_moves(day, row, working, gap)
      .map(move => Option { move, volunteer_id: row.volunteer_id })
  })

  listed = shortlist.pick(
    options,
    it => copy it.volunteer_id,
    it => (-it.move.to.span.length(), it.move.to.span.from),
    it => (-it.move.to.span.length(), text_order.sort_key(account.name_of(db, it.volunteer_id))),
  )
  listed.map(it => copy it.move)
}

fn possible_moves(day: Day, row: OfferRow, working: Headcounts, gap: Shift) -> List<Move> {
  terms = row.offer.terms
  if row.offer.is_withdrawn or terms.ruled_out.has(gap.job_id) { return [] }
  row.offer.shifts.filter(shift => shift.job_id != gap.job_id).flat_map(shift => {
    shift.span
      .stretches(hour => gap.span.has(hour) and day.can_spare(working, shift.job_id, hour))
      .map(span => Move {
        offer_id: row.id,
        terms,
        from_job_id: shift.job_id,
        to: Shift { ..gap, span },
      })
  })
}

export mutation make(organizer: Staff, edit db: State, edit tx: Tx, seen: Seen<Move>) {
  claim if succeeds { db.is_planned_from(old db) and db.is_safe_after(old db) }
  claim if succeeds {
    (old db).offer(seen.value.offer_id) is some(was)
      and db.offer(seen.value.offer_id) is some(now)
      and now.is_moved_from(was, seen.value.to)
      and not was.is_withdrawn
      and not was.terms.ruled_out.has(seen.value.to.job_id)
  }

  claim if succeeds {
    db.offers.differs_only_at(old db.offers, seen.value.offer_id)
  }

  claim if succeeds { db.keeps_minimums(old db) }
  claim if succeeds { db.has_same_hours(old db) }
  claim if succeeds { db.keeps_worked_hours(old db, old tx.now) }

  Move { offer_id, terms, from_job_id, to } = seen.value
  from = Shift { job_id: from_job_id, span: to.span }
  row = shifts.offer_as_seen(db, organizer, offer_id, terms)
  (name, old_job) = (account.name_of(db, row.volunteer_id), jobs.find(db, from_job_id))
  if not row.offer.shifts.any(shift => shift.covers(from)) {
    fail calls.invalid(
      "{name} is no longer down for {old_job.name} for all of {wording.span(to.span)}."
    )
  }

  day = days.as_of(db, row.offer.date, tx.now)
  check_minimums(db, day, from, to)
  prove to.span.from >= fair.first_open_hour(db, day.date, tx.now)
  moved = row.offer.moved_to(to) else fail calls.invalid("{name} has ruled that job out.")
  proof saved_offer.move_keeps_hours(row.offer, moved, to)
  plan.save_draft(edit db, organizer, day)
  prove db.has_places_for(row.id, moved)
  prove if db.is_valid() { db.is_set_up_for(moved) }
  prove if db.is_valid() { db.keeps_apart(row.id, row.volunteer_id, moved) }
  row.save(edit db, moved)
  proof state.crews_lose_only(offer_id, old db, db)
  letters.tell(edit tx, row.volunteer_id, news.moved(db, day.date, old_job.name, to))
}

// Only confirmed people count here, since a proposal may never be confirmed.
fn check_minimums(db: State, day: Day, from: Shift, to: Shift) {
  claim if succeeds {
    db.jobs.row(to.job_id) is not none and day.places_below_minimum.has_room_for(to)
  }

  claim if succeeds {
    every slot: Slot {
      if slot.date == day.date and from.fills(slot.job_id, slot.hour) {
        db.crew(slot).size > day.minimums.at(slot.job_id, slot.hour)
      }
    }
  }

  (old_job, new_job) = (jobs.find(db, from.job_id), jobs.find(db, to.job_id))
  if to.span.from < day.first_open_hour {
    fail calls.invalid("Some of those hours are already over.")
  }

  if not day.places_below_minimum.has_room_for(to) {
    fail calls.invalid("{new_job.name} already has its minimum for some of those hours.")
  }

  working = headcounts.count(access.confirmed_shifts(db, day.date))
  if not from.span.hours().all(hour => day.can_spare(working, from.job_id, hour)) {
    fail calls.invalid("That would take {old_job.name} below its minimum.")
  }
}
