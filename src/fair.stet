// The booth's name and whereabouts, and the clock at the fair.
import calls { Edit }
import time
import tzdata
import server/backend { Staff, User }
import ../share/booth { Booth }
import ../share/hours { Hour }
import ./state { State }

// Returns the first hour of `date` that isn't over yet. That's 0 for a day that's still to come,
// and 24 for one that has passed.
pub fn first_open_hour(db: State, date: time.Date, now: Moment) -> Hour {
  zone = tzdata.load(db.booth?.time_zone else "UTC") else panic("only known zones are saved")
  wall = zone.to_local(now)
  if wall.date == date { wall.time.hour } else if wall.date < date { 0 } else { 24 }
}

// This is none until an organizer has set the booth up.
export query details(_: User, db: State) -> Booth? { db.booth }

export query time_zones(_: Staff) -> List<Text> { tzdata.names() }

// allow(mass-assignment): an organizer may set every field of a Booth.
export mutation save_details(_: Staff, edit db: State, change: Edit<Booth?>) -> Booth? {
  typed = change.over(db.booth) else fail calls.invalid("Name the booth.")
  if tzdata.load(typed.time_zone) is none {
    fail calls.invalid("Choose a time zone from the list.", field: "time_zone")
  }

  db.booth = typed
  typed
}

// An export's name is its address, and a page that was opened before `save_details` got its name
// still calls this one.
// allow(mass-assignment): as above.
export mutation describe(organizer: Staff, edit db: State, change: Edit<Booth?>) -> Booth? {
  save_details(organizer, edit db, change)
}
