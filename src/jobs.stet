// The jobs at the booth, such as the grill and the till.
import calls { Edit, Seen }
import time
import unicode
import server/backend { Staff, Tx, User }
import ../share/booth { Hue, Job, JobDetails }
import ./access
import ./state { SavedJob, State }

// Returns the jobs in the order that they were added.
pub fn all(db: State) -> List<Job> { db.jobs.all().map(row => shown(row.key(), row.value())) }

fn shown(id: Str, saved: SavedJob) -> Job {
  Job { id, name: saved.name, duties: saved.duties, hue: saved.hue }
}

pub fn find(db: State, id: Str) -> Job {
  shown(id, db.jobs.get(id) else fail calls.not_found("That job has been removed."))
}

pub fn check_exists(db: State, id: Str) { _ = find(db, id) }

export query list(_: User, db: State) -> List<Job> { all(db) }

export mutation add(_: Staff, edit db: State, edit tx: Tx, details: JobDetails) -> Text {
  id = tx.new_id()
  save(edit db, id, details, least_used_hue(db))
  id
}

export mutation change(_: Staff, edit db: State, id: Text, change: Edit<JobDetails>) -> JobDetails {
  job = find(db, id)
  details = change.over(JobDetails { name: job.name, duties: job.duties })
  save(edit db, id, details, job.hue)
  details
}

export mutation remove(_: Staff, edit db: State, seen: Seen<Job>) {
  claim if succeeds { db.is_safe_after(old db) }

  id = seen.value.id
  seen.check_unchanged(find(db, id))
  dates = db.days.all().keys()
  for done, date in dates {
    invariant every day: time.Date { db.days.row(day)?.open == (old db).days.row(day)?.open }
    invariant every offer_id: Text {
      if db.offer(offer_id) is some(offer) and dates[..done].has(offer.date) {
        every shift in offer.shifts { shift.job_id != id }
      }
    }

    if access.confirmed_shifts(db, date).any(shift => shift.job_id == id) {
      fail calls.invalid("That job has confirmed shifts. Cancel those first.")
    }

    _ = db.days.update(date, day => day.needs.by_job.retain((job_id, _) => job_id != id))
  }

  db.jobs.remove(id)
}

fn save(edit db: State, id: Str, details: JobDetails, hue: Hue) {
  name_key = unicode.name_key(details.name)
  if all(db).any(job => job.id != id and unicode.name_key(job.name) == name_key) {
    fail calls.invalid("There's already a job with that name.", field: "name")
  }

  db.jobs.put(id, SavedJob { name: details.name, duties: details.duties, hue })
}

fn least_used_hue(db: State) -> Hue {
  hues: List<Hue> = [1, 2, 3, 4, 5, 6]
  existing = all(db)
  hues.min_by(hue => existing.count(job => job.hue == hue)) else never
}
