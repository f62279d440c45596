// An organizer asks someone to work a little longer, and only that person can say yes.
import calls { Seen }
import server/backend { Now, Staff, Tx, User }
import ../share/terms { Shift, Terms, any_has, hours_covered, total_hours, with_shift }
import ./access
import ./account
import ./days
import ./jobs
import ./letters
import ./news
import ./plan
import ./saved_offer { SavedOffer }
import ./shifts { Proposal }
import ./state { State }
import ./volunteer_day { VolunteerDay }

// The extra hours build on the `proposed` shifts, so asking for them confirms those.
pub data Ask { offer_id: Text, terms: Terms, proposed: List<Shift>, extra: Shift }

// All that the volunteer's answer depends on. The `extra` hours would be on top of this offer's
// `shifts`, and of the `other_shifts` that they have that day.
pub data Question {
  key offer_id: Text,
  shifts: List<Shift>,
  other_shifts: List<Shift> = [],
  extra: Shift,
  hours_in_all: Int,
}

fn question_for(their_day: VolunteerDay, extra: Shift) -> Question {
  claim result.shifts == their_day.row.offer.shifts
  claim result.hours_in_all == range_list(0, 24).count(hour => would_work(their_day, extra, hour))

  (row, other_shifts) = (their_day.row, their_day.other_shifts())
  Question {
    offer_id: row.id,
    shifts: row.offer.shifts,
    other_shifts,
    extra,
    hours_in_all: hours_covered(row.offer.shifts + other_shifts + [extra]),
  }
}

export mutation ask(organizer: Staff, edit db: State, edit tx: Tx, seen: Seen<Ask>) {
  claim if succeeds { db.is_planned_from(old db) and db.is_safe_after(old db) }
  claim if succeeds {
    db.offer(seen.value.offer_id) is some(asked)
      and asked.request == seen.value.extra
      and db.days.row(asked.date) is some(day)
      and day.open.contains(seen.value.extra.span)
  }

  Ask { offer_id, terms, proposed, extra } = seen.value
  shown = shifts.offer_as_seen(db, organizer, offer_id, terms)
  (date, name) = (shown.offer.date, account.name_of(db, shown.volunteer_id))

  // This comes first, since confirming the proposals can bring back a request that's hidden.
  day = days.as_of(db, date, tx.now)
  if volunteer_day.find(db, organizer, shown).open_request(day) is not none {
    fail calls.invalid("{name} hasn't answered the last request yet.")
  }

  plan.save_draft(edit db, organizer, day)
  for shift in proposed {
    invariant db.is_planned_from(old db) and db.is_safe_after(old db)

    shifts.confirm_one(organizer, edit db, edit tx, Proposal { offer_id, terms: copy terms, shift })
  }

  row = access.any_offer(db, organizer, offer_id)
  shifts.check_needed(db, days.as_of(db, date, tx.now), extra)
  if not volunteer_day.find(db, organizer, row).may_be_asked(extra) {
    fail calls.invalid("Those hours don't suit {name}.")
  }

  row.save(edit db, SavedOffer { ..row.offer, request: extra })
  letters.tell(edit tx, row.volunteer_id, news.asked_to_help(db, date, extra))
}

export mutation take_back(organizer: Staff, edit db: State, offer_id: Text, extra: Shift) {
  row = access.any_offer(db, organizer, offer_id)
  if row.offer.request != extra {
    fail calls.invalid("That request has already been answered or taken back.")
  }

  row.save(edit db, SavedOffer { ..row.offer, request: none })
}

export query mine(user: User, db: State, now: Now) -> List<Question> {
  own = access.own_offers(db, user)
  own.filter(row => row.offer.request is not none).filter_map(row => {
    their_day = VolunteerDay(row, own)
    extra = try their_day.open_request(days.as_of(db, row.offer.date, now))
    some(question_for(their_day, extra))
  })
}

// The question comes back with the answer, so that a yes never counts for different hours.
export mutation answer(user: User, edit db: State, now: Now, seen: Seen<Question>, is_yes: Bool) {
  claim if succeeds { db.is_safe_after(old db) }
  claim if succeeds {
    (old db).offer(seen.value.offer_id) is some(was)
      and db.offer(seen.value.offer_id) is some(answered)
      and seen.value.is_answered_by(was, answered, is_yes)
  }

  // After a yes, the volunteer has just the total for that day that their question gave.
  claim if succeeds and is_yes {
    db.offer(seen.value.offer_id) is some(answered)
      and db.hours_of_work(user.id, answered.date) == seen.value.hours_in_all
  }

  question = seen.value
  row = access.own_offer(db, user, question.offer_id)
  their_day = VolunteerDay(row, access.own_offers(db, user))
  if their_day.open_request(days.as_of(db, row.offer.date, now)) != question.extra {
    fail calls.invalid("Thank you, but you're no longer being asked for those hours.")
  }

  seen.check_unchanged(question_for(their_day, question.extra))
  jobs.check_exists(db, question.extra.job_id)
  answered = if is_yes { row.offer.accepted() } else { row.offer.turned_down() }
  prove if db.is_valid() { db.is_set_up_for(answered) }
  prove if db.is_valid() { db.keeps_apart(row.id, row.volunteer_id, answered) }
  row.save(edit db, answered)
  proof if is_yes { yes_adds_up(old db, db, their_day, question.extra) }
}

// Whether a yes to `extra` would have the volunteer working in this hour of the offer's day.
spec fn would_work(their_day: VolunteerDay, extra: Shift, hour: Int) -> Bool {
  extra.span.has(hour)
    or any_has(their_day.row.offer.shifts, hour)
    or any it in their_day.others { any_has(it.offer.shifts, hour) }
}

proof fn yes_adds_up(before: State, after: State, their_day: VolunteerDay, extra: Shift) {
  spec row = their_day.row

  require their_day.is_in(before)
  require after.offers.differs_only_at(before.offers, row.id)
  require after.volunteer(row.id) == row.volunteer_id
  require after.offer(row.id) is some(now) and now.date == row.offer.date and every hour in 0..24 {
    any_has(now.shifts, hour) == (any_has(row.offer.shifts, hour) or extra.span.has(hour))
  }

  claim after.hours_of_work(row.volunteer_id, row.offer.date)
    == range_list(0, 24).count(hour => would_work(their_day, extra, hour))

  prove every it in their_day.others { it.is_in(after) }
  prove every hour in 0..24 {
    after.is_at_work(row.volunteer_id, row.offer.date, hour) == would_work(their_day, extra, hour)
  }
}

// A yes gives the volunteer just the hours that they were shown, and extends their offer no
// further than those need. A no changes neither.
spec fn Question.is_answered_by(self, was: SavedOffer, now: SavedOffer, is_yes: Bool) -> Bool {
  if not is_yes { return now.terms == was.terms and now.shifts == was.shifts }
  (window, extra) = (was.terms.window, @extra.span)
  now.shifts == with_shift(@shifts, @extra)
    and now.terms.most_hours <= max(was.terms.most_hours, total_hours(@shifts) + extra.length())
    and now.terms.ruled_out == was.terms.ruled_out
    and every hour in 0..24 {
      now.terms.window.has(hour) == (window.has(hour) or extra.has(hour))
    }
}
