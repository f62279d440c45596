// What each of `State.rules` about offers means. These can read everyone's offers, so they're
// private to the State.
part of state

fn opened(stored: Private<SavedOffer>) -> read SavedOffer {
  from stored

  stored.read(private_rows.read_as(stored.owner)) else never
}

// Whether a change made this offer, or altered whose it is or what it says.
fn has_new_terms(old_row: Private<SavedOffer>?, new_row: Private<SavedOffer>?) -> Bool {
  now = new_row else return false
  was = old_row else return true
  was.owner != now.owner
    or opened(was).date != opened(now).date
    or opened(was).terms != opened(now).terms
}

fn belongs_to(user_id: Str, row: Private<SavedOffer>?) -> Bool {
  if row is some(stored) { stored.owner == user_id } else { true }
}

fn is_withdrawn(row: Private<SavedOffer>?) -> Bool {
  row is some(stored) and opened(stored).is_withdrawn
}

// Whether `row` has every confirmed hour that `other` has. A missing row has none.
fn has_shifts_of(row: Private<SavedOffer>?, other: Private<SavedOffer>?) -> Bool {
  theirs = other else return true
  own = row else return opened(theirs).shifts.is_empty()
  opened(own).has_shifts_of(opened(theirs))
}

// Whether the only new hours are those that an organizer had asked for.
fn follows_request(old_row: Private<SavedOffer>?, new_row: Private<SavedOffer>?) -> Bool {
  was = old_row else return false
  now = new_row else return false
  extra = opened(was).request else return false
  opened(now).date == opened(was).date
    and opened(now).shifts == with_shift(opened(was).shifts, extra)
}

// The same hours on another day are a different request.
fn request_in(row: Private<SavedOffer>?) -> (time.Date, Shift)? {
  offer = opened(try row)
  (offer.date, try offer.request)
}

fn State.has_no_clash(self, id: Str, row: Private<SavedOffer>?) -> Bool {
  stored = row else return true
  not @other_offers(id, stored.owner).any(other => opened(stored).clashes_with(other))
}

fn State.has_no_overlap(self, id: Str, row: Private<SavedOffer>?) -> Bool {
  stored = row else return true
  not @other_offers(id, stored.owner).any(other => opened(stored).overlaps(other))
}

fn State.has_few_spent_offers(self, id: Str, row: Private<SavedOffer>?) -> Bool {
  stored = row else return true
  @other_offers(id, stored.owner).count(other => other.is_spent()) <= most_spent_offers
}

// Returns a volunteer's offers, apart from the one with this id.
fn State.other_offers(self, id: Str, volunteer_id: Str) -> List<SavedOffer> {
  claim every other_id: Text {
    if other_id != id and @volunteer(other_id) == volunteer_id and @offer(other_id) is some(other) {
      any found in result { identical(found, other) }
    }
  }

  @offers
    .all_with_key(it => it.volunteer, volunteer_id)
    .keys()
    .filter(other_id => other_id != id)
    .map(other_id => copy opened(@offers.get(other_id) else never))
}

fn State.is_open_for(self, row: Private<SavedOffer>?) -> Bool {
  stored = row else return true
  day = @days.get(opened(stored).date) else return false
  opened(stored).shifts.all(shift => day.open.contains(shift.span))
}

fn State.is_open_for_all_on(self, date: time.Date) -> Bool {
  @offers.all_with_key(it => it.date, date).keys().all(id => @is_open_for(@offers.get(id)))
}

fn State.has_jobs_for(self, row: Private<SavedOffer>?) -> Bool {
  stored = row else return true
  opened(stored).shifts.all(shift => @jobs.has(shift.job_id))
}

fn State.has_jobs_for_all(self) -> Bool {
  @offers.all().keys().all(id => @has_jobs_for(@offers.get(id)))
}

fn State.has_valid_offers(self) -> Bool {
  claim if result { @is_valid() }

  @offers.all().keys().all(id => @is_valid_offer(id))
}

fn State.is_valid_offer(self, id: Str) -> Bool {
  claim if result and @offer(id) is some(offer) and @volunteer(id) is some(volunteer_id) {
    @could_hold(id, volunteer_id, offer)
  }

  row = @offers.get(id)
  @has_no_clash(id, row) and @has_no_overlap(id, row) and @is_open_for(row) and @has_jobs_for(row)
}

// A need may be lowered after its shifts are confirmed, so this only looks at an offer's new hours.
fn State.needs_new_hours(
  self,
  old_row: Private<SavedOffer>?,
  new_row: Private<SavedOffer>?,
) -> Bool {
  if has_shifts_of(old_row, new_row) { return true }
  (some(was), some(now)) = (old_row, new_row) else return false
  date = opened(now).date
  day = @days.get(date) else return false
  that_day = @offers.all_with_key(it => it.date, date).values()
  working = headcounts.count(that_day.flat_map(stored => copy opened(stored).shifts))
  had = headcounts.count(opened(was).shifts)
  opened(now).shifts.all(shift => shift.span.hours().all(hour => {
    (opened(was).date == date and had.at(shift.job_id, hour) > 0)
      or working.at(shift.job_id, hour) <= day.needs.at(shift.job_id, hour)
  }))
}
