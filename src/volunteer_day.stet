// One offer, beside the rest of its volunteer's offers for that day. Planning, confirming, asking
// and withdrawing all get those others from here, and count them like this:
// - Confirmed shifts always count, even under a withdrawn offer, since those were worked.
// - Another offer's hours are only kept for it while it stands.
// - A no counts under every offer, until the one that it was said under is withdrawn.
// - An open request only keeps its hours from being suggested. They can still be asked for.
import time
import server/backend { Staff }
import ../share/hours { Span }
import ../share/terms { Shift, total_hours }
import ./access { OfferRow }
import ./assignment { Assignment }
import ./days { Day }
import ./gaps { Candidate }
import ./state { SavedDraft, State }

pub type VolunteerDay { pub readonly row: OfferRow, pub readonly others: List<OfferRow> }

// `rows` has to include all of this volunteer's offers for that day. The rest of it is ignored.
pub fn VolunteerDay.new(row: OfferRow, rows: [OfferRow]) -> VolunteerDay {
  claim identical(result.row, row)
  claim every other in rows {
    if other.volunteer_id == row.volunteer_id
        and other.id != row.id
        and other.offer.date == row.offer.date {
      any it in result.others { identical(it, other) }
    }
  }

  claim every it in result.others {
    it.volunteer_id == row.volunteer_id
      and it.id != row.id
      and it.offer.date == row.offer.date
      and any other in rows { identical(it, other) }
  }

  others = rows.filter(it => {
    it.volunteer_id == row.volunteer_id and it.id != row.id and it.offer.date == row.offer.date
  })

  VolunteerDay { row, others }
}

pub fn find(db: State, organizer: Staff, row: OfferRow) -> VolunteerDay {
  VolunteerDay(row, access.offers_by(db, organizer, row.volunteer_id))
}

// Returns one for each of the day's offers that isn't spent, the oldest first.
pub fn all_on(db: State, organizer: Staff, date: time.Date) -> List<VolunteerDay> {
  rows = access.offers_on(db, organizer, date)
  rows.filter(row => not row.offer.is_spent()).map(row => VolunteerDay(row, rows))
}

// Whether `others` has just the rest of the volunteer's saved offers for that day.
pub spec fn VolunteerDay.is_in(self, db: State) -> Bool {
  every it in @others {
    it.is_in(db)
      and it.id != @row.id
      and it.volunteer_id == @row.volunteer_id
      and it.offer.date == @row.offer.date
  }
    and every id: Text {
      if id != @row.id
          and db.volunteer(id) == @row.volunteer_id
          and db.offer(id)?.date == @row.offer.date {
        any it in @others { it.id == id }
      }
    }
}

fn VolunteerDay.all(self) -> List<OfferRow> { @others + [@row] }

// ## When they're working

// What they're confirmed for under their other offers.
pub fn VolunteerDay.other_shifts(self) -> List<Shift> {
  @others.flat_map(it => copy it.offer.shifts)
}

// Whether they're confirmed for any of these hours, under any offer.
pub fn VolunteerDay.is_working_during(self, span: Span) -> Bool {
  date = @row.offer.date
  @row.offer.is_working_during(date, span)
    or @others.any(it => it.offer.is_working_during(date, span))
}

// Their confirmed and proposed hours, under any offer.
pub fn VolunteerDay.planned_hours(self, draft: SavedDraft) -> Int {
  @all().sum(it => total_hours(it.offer.shifts + draft.proposed_under(it.id)))
}

// The offer as the planner sees it.
pub fn VolunteerDay.assignment(self, proposed: List<Shift>) -> Assignment {
  claim identical(result.terms, @row.offer.terms)
  claim every other in @others {
    every shift in other.offer.shifts { result.busy.has(shift.span) }
  }

  Assignment {
    offer_id: @row.id,
    terms: @row.offer.terms,
    confirmed: @row.offer.shifts,
    proposed,
    busy: @other_shifts().map(shift => shift.span),
  }
}

// ## Staying longer

// Whether an organizer may ask for these hours, on top of this offer's confirmed shifts.
pub fn VolunteerDay.may_be_asked(self, extra: Shift) -> Bool { @candidate().could_take(extra) }

// Returns what they've been asked for under this offer, as long as it's still needed and still
// fits.
pub fn VolunteerDay.open_request(self, day: Day) -> Shift? {
  claim if result is some(extra) { not @row.offer.is_withdrawn and @row.offer.request == extra }
  claim if result is some(extra) { day.has_place_for(extra) }
  claim if result is some(extra) {
    @row.offer.terms.window.touches(extra.span) or @row.offer.terms.window.overlaps(extra.span)
  }

  claim if result is some(extra) {
    every other in @others {
      not other.offer.is_working_during(@row.offer.date, extra.span)
        and not other.offer.is_open_during(@row.offer.date, extra.span)
    }
  }

  if @row.offer.is_withdrawn { return none }
  extra = try @row.offer.request
  if day.has_place_for(extra) and @may_be_asked(extra) { extra } else { none }
}

// What a gap may suggest them for. It's none if this offer is withdrawn, or has an open request.
pub fn VolunteerDay.candidate_for_gaps(self, day: Day, proposed: List<Shift>) -> Candidate? {
  if @row.offer.is_withdrawn or @open_request(day) is not none { return none }

  // Otherwise asking someone would only bring up their other offer, for the same hours.
  asked = @others.filter(it => it.offer.request is not none)
  awaited = asked.filter_map(it => VolunteerDay(it, @all()).open_request(day)?.span)
  @candidate(proposed: proposed, awaited: awaited)
}

// `awaited` has the hours that they have yet to answer for.
fn VolunteerDay.candidate(self, proposed: List<Shift> = [], awaited: [Span] = []) -> Candidate {
  claim result.volunteer_id == @row.volunteer_id and identical(result.offer.terms, @row.offer.terms)
  claim every other in @others {
    (other.offer.is_withdrawn or result.off_limits.has(other.offer.terms.window))
      and every shift in other.offer.shifts { result.offer.busy.has(shift.span) }
  }

  declined = @row.offer.declined + @others.flat_map(it => copy it.offer.declined)
  on_offer = @others.filter(it => not it.offer.is_withdrawn).map(it => it.offer.terms.window)
  Candidate {
    volunteer_id: @row.volunteer_id,
    offer: @assignment(proposed),
    off_limits: declined + on_offer + awaited,
  }
}
