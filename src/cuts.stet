// Cuts a day's confirmed shifts to its new hours, and says who loses what.
import calls
import time
import extra/text_order
import server/backend { Staff, Tx }
import ../share/hours { Span }
import ../share/terms { Shift, any_fills, are_within }
import ../share/wording
import ./access { OfferRow }
import ./account
import ./fair
import ./jobs
import ./letters
import ./news
import ./saved_offer { Slot }
import ./state { State }

// One stretch that someone would lose, as the organizer's question lists it.
pub data Cut { volunteer_id: Text, name: Text, job_name: Text, lost: Shift }

// Whether it has this hour of this offer, for the right person and job.
pub spec fn Cut.lists(self, db: State, offer_id: Str, slot: Slot) -> Bool {
  db.volunteer(offer_id) == @volunteer_id and @lost.fills(slot.job_id, slot.hour)
}

spec fn lists_losses(listed: [Cut], db: State, offer_id: Str, open: Span) -> Bool {
  every slot: Slot {
    if db.fills(offer_id, slot) and not open.has(slot.hour) {
      any cut in listed { cut.lists(db, offer_id, slot) }
    }
  }
}

// Returns the earliest first, and then by name. Hours that are over can't be cut, so it refuses
// those.
pub fn find(db: State, organizer: Staff, date: time.Date, open: Span, now: Moment) -> List<Cut> {
  claim if succeeds {
    every id: Text {
      if db.offer(id) is some(offer) and offer.date == date { lists_losses(result, db, id, open) }
    }
  }

  claim if succeeds {
    every cut in result { cut.lost.span.from >= fair.first_open_hour(db, date, now) }
  }

  rows = access.offers_on(db, organizer, date)
  var found = List<Cut>()
  for done, row in rows {
    invariant every earlier in 0..done { lists_losses(found, db, rows[earlier].id, open) }

    found.append(cuts_to(db, row, open))
  }

  found.sort_by(cut => (cut.lost.span.from, text_order.sort_key(cut.name), copy cut.volunteer_id))
  first_open_hour = fair.first_open_hour(db, date, now)
  for cut in found {
    worked = cut.lost.before(first_open_hour) else continue
    fail calls.invalid(
      "{cut.name} was down for {cut.job_name} from {wording.span(worked.span)}, and hours that are over can't be cut."
    )
  }

  found
}

fn cuts_to(db: State, row: OfferRow, open: Span) -> List<Cut> {
  claim if succeeds and row.is_in(db) { lists_losses(result, db, row.id, open) }

  outside = row.offer.shifts.flat_map(shift => shift.around(open))
  prove every slot: Slot {
    if row.offer.fills(slot) and not open.has(slot.hour) {
      any_fills(outside, slot.job_id, slot.hour)
    }
  }

  outside.map(lost => Cut {
    volunteer_id: row.volunteer_id,
    name: account.name_of(db, row.volunteer_id),
    job_name: jobs.find(db, lost.job_id).name,
    lost,
  })
}

pub fn trim_shifts(organizer: Staff, edit db: State, date: time.Date, open: Span) {
  claim identical(db, State { ..old db, offers: db.offers })
  claim if succeeds { db.is_planned_from(old db) and db.is_safe_after(old db) }
  claim if succeeds { db.is_trimmed_from(old db, date, open) }
  claim if succeeds {
    every id: Text {
      if db.offer(id) is some(offer) and offer.date == date { are_within(offer.shifts, open) }
    }
  }

  rows = access.offers_on(db, organizer, date)
  for done, row in rows {
    invariant db.is_planned_from(old db) and db.is_safe_after(old db)
    invariant every later in done..rows.size { rows[later].is_in(db) }
    invariant every earlier in 0..done {
      db.offer(rows[earlier].id) is some(now) and now.is_trimmed_from(rows[earlier].offer, open)
    }

    invariant every id: Text {
      (old db).offer(id)?.date == date or identical(db.offers.row(id), (old db).offers.row(id))
    }

    trim_row(edit db, row, open)
  }
}

fn trim_row(edit db: State, row: OfferRow, open: Span) {
  proved require row.is_in(db)
  claim identical(db, State { ..old db, offers: db.offers })
  claim db.offers.differs_only_at(old db.offers, row.id)
  claim db.is_planned_from(old db) and db.is_safe_after(old db)
  claim db.offer(row.id) is some(now) and now.is_trimmed_from(row.offer, open)

  if not row.offer.shifts.all(shift => open.contains(shift.span)) {
    row.save(edit db, row.offer.trimmed_to(open))
  }
}

// Each person gets one letter, however many stretches or offers they lose hours from.
pub fn tell_volunteers(db: State, edit tx: Tx, date: time.Date, open: Span, made: [Cut]) {
  for volunteer_id, theirs in made.group_by(cut => copy cut.volunteer_id) {
    lost = theirs.map(cut => copy cut.lost)
    letters.tell(edit tx, volunteer_id, news.day_cut(db, date, open, lost))
  }
}
