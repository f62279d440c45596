// The jobs at the booth, such as the grill and the till. Offers rule jobs out by their ids, so a
// job that's removed and added again gets its id back.
import calls { Edit, Seen }
import time
import unicode
import server/backend { Staff, Tx, User }
import ../share/booth { Hue, Job, JobDetails }
import ./access
import ./saved_offer { SavedOffer }
import ./state { SavedJob, State }

// Returns the jobs in the order that they were added.
pub fn all(db: State) -> List<Job> {
  db.jobs.all().to_list().sorted_by(((_, job)) => job.position).map(((id, job)) => shown(id, job))
}

fn shown(id: Str, saved: SavedJob) -> Job {
  Job { id, name: saved.name, duties: saved.duties, hue: saved.hue, minimum: saved.minimum }
}

pub fn find(db: State, id: Str) -> Job {
  shown(id, db.jobs.get(id) else fail calls.not_found("That job has been removed."))
}

pub fn check_exists(db: State, id: Str) { _ = find(db, id) }

// Returns the ids that an offer has to rule out, given those from a form that may be old. A removed
// job stands for the one that has its name now, or else for the one that would come back.
pub fn current_ids(db: State, ids: [Text]) -> List<Text> {
  var current = Set.of(db.jobs.all().keys().filter(id => ids.has(id)))
  for (name_key, removed) in db.removed_jobs.all().to_list() {
    if removed.any(id => ids.has(id)) {
      current.add(named(db, name_key)?.id else removed.last() else never)
    }
  }

  current.keys()
}

fn named(db: State, name_key: Str) -> Job? {
  all(db).first_where(job => unicode.name_key(job.name) == name_key)
}

export query list(_: User, db: State) -> List<Job> { all(db) }

export mutation add(_: Staff, edit db: State, edit tx: Tx, details: JobDetails) -> Text {
  name_key = unicode.name_key(details.name)
  if named(db, name_key) is not none { fail calls.invalid(name_is_taken, field: "name") }

  var removed = db.removed_jobs.get(name_key) else []
  id = removed.pop() else tx.new_id()
  if removed.is_empty() {
    db.removed_jobs.remove(name_key)
  } else {
    db.removed_jobs.put(name_key, removed)
  }

  position = (db.jobs.all().map(row => row.value().position).max() else 0) + 1
  db.jobs.put(id, SavedJob {
    name: details.name,
    duties: details.duties,
    hue: least_used_hue(db),
    position,
    minimum: details.minimum,
  })

  id
}

export mutation change(
  organizer: Staff,
  edit db: State,
  id: Text,
  change: Edit<JobDetails>,
) -> JobDetails {
  job = find(db, id)
  details = change.over(job.details())
  name_key = unicode.name_key(details.name)
  if named(db, name_key) is some(other) and other.id != id {
    fail calls.invalid(name_is_taken, field: "name")
  }

  if db.removed_jobs.get(name_key) is some(removed) and is_ruled_out(db, organizer, removed) {
    fail calls.invalid(
      "Someone has ruled out a removed job with that name. Add that job again instead.",
      field: "name",
    )
  }

  _ = db.jobs.update(id, saved => {
    (saved.name, saved.duties, saved.minimum) = (details.name, details.duties, details.minimum)
  })

  details
}

fn is_ruled_out(db: State, organizer: Staff, ids: [Text]) -> Bool {
  db.offers.all().keys().any(offer_id => {
    offer = access.any_offer(db, organizer, offer_id).offer
    not offer.is_withdrawn and offer.terms.ruled_out.any(id => ids.has(id))
  })
}

export mutation remove(organizer: Staff, edit db: State, seen: Seen<Job>) {
  claim if succeeds { db.is_safe_after(old db) }

  id = seen.value.id
  job = find(db, id)
  seen.check_unchanged(job)
  dates = db.days.all().keys()
  for done, date in dates {
    invariant every day: time.Date { db.days.row(day)?.open == (old db).days.row(day)?.open }
    invariant every offer_id: Text {
      if db.offer(offer_id) is some(offer) and dates[..done].has(offer.date) {
        every shift in offer.shifts { shift.job_id != id }
      }
    }

    if access.confirmed_shifts(db, date).any(shift => shift.job_id == id) {
      fail calls.invalid("That job has confirmed shifts. Cancel those first.")
    }

    _ = db.days.update(date, day => day.needs.by_job.retain((job_id, _) => job_id != id))
  }

  name_key = unicode.name_key(job.name)
  db.removed_jobs.put(name_key, (db.removed_jobs.get(name_key) else []) + [id])
  db.jobs.remove(id)
  prove db.is_safe_after(old db)
  take_back_requests(edit db, organizer, id)
}

// Otherwise they'd come back with the job.
fn take_back_requests(edit db: State, organizer: Staff, job_id: Str) {
  claim identical(db, State { ..old db, offers: db.offers })
  claim if succeeds { db.is_planned_from(old db) and db.is_safe_after(old db) }

  for id in db.offers.all().keys() {
    row = access.any_offer(db, organizer, id)
    if row.offer.request?.job_id == job_id {
      row.save(edit db, SavedOffer { ..row.offer, request: none })
    }
  }
}

fn least_used_hue(db: State) -> Hue {
  hues: List<Hue> = [1, 2, 3, 4, 5, 6]
  existing = all(db)
  hues.min_by(hue => existing.count(job => job.hue == hue)) else never
}

const name_is_taken = "There's already a job with that name."
