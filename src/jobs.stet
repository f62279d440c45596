// The jobs at the booth, such as the grill and the till.
import server/backend { User }
import ../share/booth { Job }
import ./state { State }

// Returns the jobs in the order that they were added.
pub fn all(db: State) -> List<Job> {
  db.jobs.all().map(row => {
    saved = row.value()
    Job { id: row.key(), name: saved.name, duties: saved.duties, hue: saved.hue }
  })
}

export query list(_: User, db: State) -> List<Job> { all(db) }
