// An organizer asks someone to work a little longer, and only that person can say yes.
import calls { Seen }
import server/backend { Now, Staff, Tx, User }
import ../share/terms { Shift, Terms, any_has, hours_covered, total_hours, with_shift }
import ./access { OfferRow }
import ./account
import ./assignment { Assignment }
import ./days { Day }
import ./gaps { Candidate }
import ./jobs
import ./letters
import ./plan
import ./saved_offer { SavedOffer }
import ./shifts { Proposal }
import ./state { State }

// The extra hours build on the `proposed` shifts, so asking for them confirms those.
pub data Ask { offer_id: Text, terms: Terms, proposed: List<Shift>, extra: Shift }

// All that the volunteer's answer depends on. The `extra` hours would be on top of this offer's
// `shifts`, and of the `other_shifts` that they have that day.
pub data Question {
  key offer_id: Text,
  shifts: List<Shift>,
  other_shifts: List<Shift> = [],
  extra: Shift,
  hours_in_all: Int,
}

// `own` has all of this volunteer's offers.
fn question_for(row: OfferRow, own: [OfferRow], extra: Shift) -> Question {
  claim result.shifts == row.offer.shifts
  claim result.hours_in_all == range_list(0, 24).count(hour => would_work(row, own, extra, hour))

  other_shifts = own
    .filter(it => it.id != row.id and it.offer.date == row.offer.date)
    .flat_map(it => copy it.offer.shifts)
  Question {
    offer_id: row.id,
    shifts: row.offer.shifts,
    other_shifts,
    extra,
    hours_in_all: hours_covered(row.offer.shifts + other_shifts + [extra]),
  }
}

// `others` has to include the rest of this volunteer's offers for that day.
pub fn candidate(row: OfferRow, others: [OfferRow], proposed: List<Shift> = []) -> Candidate {
  claim result.volunteer_id == row.volunteer_id and identical(result.offer.terms, row.offer.terms)
  claim every other in others {
    if other.volunteer_id == row.volunteer_id
        and other.id != row.id
        and other.offer.date == row.offer.date {
      (other.offer.is_withdrawn or result.off_limits.has(other.offer.terms.window))
        and every shift in other.offer.shifts { result.offer.busy.has(shift.span) }
    }
  }

  theirs = others.filter(it => {
    it.volunteer_id == row.volunteer_id and it.id != row.id and it.offer.date == row.offer.date
  })

  declined = row.offer.declined + theirs.flat_map(it => copy it.offer.declined)
  their_other_windows =
    theirs.filter(it => not it.offer.is_withdrawn).map(it => it.offer.terms.window)

  Candidate {
    volunteer_id: row.volunteer_id,
    offer: Assignment {
      offer_id: row.id,
      terms: row.offer.terms,
      confirmed: row.offer.shifts,
      proposed,
      busy: theirs.flat_map(it => it.offer.shifts.map(shift => shift.span)),
    },
    off_limits: declined + their_other_windows,
  }
}

// Returns what the volunteer has been asked for, as long as it's still needed and still fits.
pub fn open_request(row: OfferRow, others: [OfferRow], day: Day) -> Shift? {
  claim if result is some(extra) { not row.offer.is_withdrawn and row.offer.request == extra }
  claim if result is some(extra) { day.has_place_for(extra) }
  claim if result is some(extra) {
    row.offer.terms.window.touches(extra.span) or row.offer.terms.window.overlaps(extra.span)
  }

  claim if result is some(extra) {
    every other in others {
      if other.volunteer_id == row.volunteer_id and other.id != row.id {
        not other.offer.is_working_during(row.offer.date, extra.span)
          and not other.offer.is_open_during(row.offer.date, extra.span)
      }
    }
  }

  if row.offer.is_withdrawn { return none }
  extra = try row.offer.request
  if day.has_place_for(extra) and candidate(row, others).could_take(extra) { extra } else { none }
}

export mutation ask(organizer: Staff, edit db: State, edit tx: Tx, seen: Seen<Ask>) {
  claim if succeeds { db.is_planned_from(old db) and db.is_safe_after(old db) }
  claim if succeeds {
    db.offer(seen.value.offer_id) is some(asked)
      and asked.request == seen.value.extra
      and db.days.row(asked.date) is some(day)
      and day.open.contains(seen.value.extra.span)
  }

  Ask { offer_id, terms, proposed, extra } = seen.value
  shown = shifts.offer_as_seen(db, organizer, offer_id, terms)
  (date, name) = (shown.offer.date, account.name_of(db, shown.volunteer_id))

  // This comes first, since confirming the proposals can bring back a request that's hidden.
  day = days.describe(db, date, tx.now)
  if open_request(shown, access.offers_on(db, organizer, date), day) is not none {
    fail calls.invalid("{name} hasn't answered the last request yet.")
  }

  plan.save_draft(edit db, organizer, day)
  for shift in proposed {
    invariant db.is_planned_from(old db) and db.is_safe_after(old db)

    shifts.confirm_one(organizer, edit db, edit tx, Proposal { offer_id, terms: copy terms, shift })
  }

  row = access.any_offer(db, organizer, offer_id)
  shifts.check_needed(db, days.describe(db, date, tx.now), extra)
  if not candidate(row, access.offers_on(db, organizer, date)).could_take(extra) {
    fail calls.invalid("Those hours don't suit {name}.")
  }

  row.save(edit db, SavedOffer { ..row.offer, request: extra })
  what = letters.describe(db, date, extra)
  letters.tell(
    edit tx,
    row.volunteer_id,
    "Could you help with {what}? Please sign in to say yes or no.",
  )
}

export mutation take_back(organizer: Staff, edit db: State, offer_id: Text, extra: Shift) {
  row = access.any_offer(db, organizer, offer_id)
  if row.offer.request != extra {
    fail calls.invalid("That request has already been answered or taken back.")
  }

  row.save(edit db, SavedOffer { ..row.offer, request: none })
}

export query mine(user: User, db: State, now: Now) -> List<Question> {
  own = access.own_offers(db, user)
  own.filter(row => row.offer.request is not none).filter_map(row => {
    extra = try open_request(row, own, days.describe(db, row.offer.date, now))
    some(question_for(row, own, extra))
  })
}

// The question comes back with the answer, so that a yes never counts for different hours.
export mutation answer(user: User, edit db: State, now: Now, seen: Seen<Question>, is_yes: Bool) {
  claim if succeeds { db.is_safe_after(old db) }
  claim if succeeds {
    (old db).offer(seen.value.offer_id) is some(was)
      and db.offer(seen.value.offer_id) is some(answered)
      and seen.value.is_answered_by(was, answered, is_yes)
  }

  // After a yes, the volunteer has just the total for that day that their question gave.
  claim if succeeds and is_yes {
    db.offer(seen.value.offer_id) is some(answered)
      and db.hours_of_work(user.id, answered.date) == seen.value.hours_in_all
  }

  question = seen.value
  row = access.own_offer(db, user, question.offer_id)
  (own, day) = (access.own_offers(db, user), days.describe(db, row.offer.date, now))
  if open_request(row, own, day) != question.extra {
    fail calls.invalid("Thank you, but you're no longer being asked for those hours.")
  }

  seen.check_unchanged(question_for(row, own, question.extra))
  jobs.check_exists(db, question.extra.job_id)
  answered = if is_yes { row.offer.accepted() } else { row.offer.turned_down() }
  prove if db.is_valid() { db.is_set_up_for(answered) }
  prove if db.is_valid() { db.keeps_apart(row.id, row.volunteer_id, answered) }
  row.save(edit db, answered)
  proof if is_yes { yes_adds_up(old db, db, row, own, question.extra) }
}

// Whether a yes to `extra` would have the volunteer working in this hour of the offer's day.
spec fn would_work(row: OfferRow, own: [OfferRow], extra: Shift, hour: Int) -> Bool {
  extra.span.has(hour) or any_has(row.offer.shifts, hour) or any it in own {
    it.id != row.id and it.offer.date == row.offer.date and any_has(it.offer.shifts, hour)
  }
}

proof fn yes_adds_up(before: State, after: State, row: OfferRow, own: [OfferRow], extra: Shift) {
  require every it in own { it.is_in(before) and it.volunteer_id == row.volunteer_id }
  require every id: Text {
    if before.volunteer(id) == row.volunteer_id {
      any it in own { it.id == id }
    }
  }

  require after.offers.differs_only_at(before.offers, row.id)
  require after.volunteer(row.id) == row.volunteer_id
  require after.offer(row.id) is some(now) and now.date == row.offer.date and every hour in 0..24 {
    any_has(now.shifts, hour) == (any_has(row.offer.shifts, hour) or extra.span.has(hour))
  }

  claim after.hours_of_work(row.volunteer_id, row.offer.date)
    == range_list(0, 24).count(hour => would_work(row, own, extra, hour))

  prove every it in own { it.id == row.id or it.is_in(after) }
  prove every hour in 0..24 {
    after.is_at_work(row.volunteer_id, row.offer.date, hour) == would_work(row, own, extra, hour)
  }
}

// A yes gives the volunteer just the hours that they were shown, and extends their offer no
// further than those need. A no changes neither.
spec fn Question.is_answered_by(self, was: SavedOffer, now: SavedOffer, is_yes: Bool) -> Bool {
  if not is_yes { return now.terms == was.terms and now.shifts == was.shifts }
  (window, extra) = (was.terms.window, @extra.span)
  now.shifts == with_shift(@shifts, @extra)
    and now.terms.most_hours <= max(was.terms.most_hours, total_hours(@shifts) + extra.length())
    and now.terms.ruled_out == was.terms.ruled_out
    and every hour in 0..24 {
      now.terms.window.has(hour) == (window.has(hour) or extra.has(hour))
    }
}
