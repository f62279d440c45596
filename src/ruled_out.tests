// A volunteer rules out a job by its name, and the app's claims only know ids. So this adds,
// removes and renames jobs in a drawn order, beside a plain list of the names that each person said
// never to.
import server/scenarios { TestClient, kill, start }
import ../share/terms { any_hours, shift }
import ./account { joined }
import ./club { TestBooth, change_offer, first_offer, offer, open_booth, withdraw_offer }
import ./main { play }

table Name | usual: Str | sloppy: Str {
  grill    | "Grill"    | " grill"
  till     | "Till"     | "TILL"
  sink     | "Sink"     | "sink "
}

type Call = add_or_remove | rename | open_form | send_form | withdraw | restart

// Each call uses the fields that it needs.
data Step { call: Call, name: Name, other: Name, is_sloppy: Bool, is_bo: Bool }

// `never_at` is none if they have no offer. `ticked` has the names on their open form, by job id.
data Volunteer { client: TestClient, never_at: List<Name>? = none, ticked: Map<Text, Name> = Map() }

data Club { booth: TestBooth, ids: Map<Name, Text>, volunteers: List<Volunteer> }

test "a job is closed to just those who said never to it, whatever becomes of the jobs" (
  steps: [Step; 40],
) with scenarios {
  set_time_limit(120s)
  play(() => {
    var club = begin()
    for step in steps {
      club.take_step(step)
      for volunteer in club.volunteers { club.check(volunteer) }
    }
  })
}

// Bo has ruled out Grill, and Cy has ticked it but hasn't sent the form.
fn begin() -> Club {
  booth = open_booth()
  var club = Club { booth, ids: Map(), volunteers: [] }
  club.staff(:grill, booth.grill)
  club.staff(:till, booth.till)
  for name in ["Bo", "Cy"] {
    club.volunteers.push(Volunteer { client: joined(name), ticked: club.boxes([:grill]) })
  }

  club.send_form(0)
  club
}

fn Club.take_step(edit self, step: Step) {
  who = if step.is_bo { 0 } else { 1 }
  typed = if step.is_sloppy { step.name.sloppy } else { step.name.usual }
  match step.call {
    :add_or_remove => if @ids.swap_remove(step.name) is some(id) {
      @booth.remove_job(id)
    } else {
      @staff(step.name, @booth.add_job(typed))
    }
    :rename => @rename(step.other, step.name, typed)
    :open_form => @volunteers[who].ticked = @boxes([step.name, step.other])
    :send_form => @send_form(who)
    :withdraw => if @volunteers[who].never_at.take() is not none {
      withdraw_offer(@volunteers[who].client)
    }
    :restart => {
      kill()
      start([])
    }
  }
}

// The job needs more people than the club has, so there's always a gap to suggest someone for.
fn Club.staff(edit self, name: Name, id: Str) {
  @ids[name] = id
  @booth.need(id, 8, 10, 3)
}

fn Club.boxes(self, names: [Name]) -> Map<Text, Name> {
  Map.of(names.filter(name => @ids.has(name)), name => (copy (@ids.get(name) else never), name))
}

fn Club.rename(edit self, from: Name, to: Name, typed: Str) {
  id = copy (@ids.get(from) else return)
  if from != to and (@ids.has(to) or @volunteers.any(it => it.never_at?.has(to) == true)) {
    expect @booth.rename_job(id, typed) fails e and e.kind is :invalid
    return
  }

  @booth.rename_job(id, typed)
  _ = @ids.swap_remove(from)
  @ids[to] = id
  for edit volunteer in @volunteers {
    if volunteer.ticked.has(id) { volunteer.ticked[id] = to }
    volunteer.never_at =
      volunteer.never_at.map(names => names.map(it => if it == from { to } else { it }))
  }
}

// A job that's gone has no box, so it can't be unticked.
fn Club.send_form(edit self, who: Int) {
  Volunteer { client, never_at, ticked } = copy @volunteers[who]
  terms = any_hours(1, 8, 9, ticked.keys())
  if never_at is none { offer(client, terms) } else { change_offer(client, terms) }
  @volunteers[who].never_at = ticked.values() + (never_at else []).filter(it => not @ids.has(it))
}

fn Club.check(self, volunteer: Volunteer) {
  never_at = volunteer.never_at else return
  (offered, day_plan) = (first_offer(volunteer.client), @booth.day_plan())
  proposed = (day_plan.offers.first_where(it => it.id == offered.id) else never).proposed
  suggested = day_plan.gaps
    .flat_map(gap => gap.suggestions.filter(it => it.offer_id == offered.id))
    .map(it => copy it.extra)
  for name, id in @ids {
    expect offered.terms.ruled_out.has(id) == never_at.has(name)
    if never_at.has(name) {
      expect not (proposed + suggested).any(it => it.job_id == id)
      expect @booth.assign(volunteer.client, shift(id, 8, 9)) fails e and e.kind is :invalid
      expect @booth.ask(volunteer.client, shift(id, 9, 10)) fails e and e.kind is :invalid
    } else {
      expect suggested.any(it => it.job_id == id)
    }
  }
}
