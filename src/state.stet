// What the server saves, and the rules that it follows. Rows are held in memory, and each change is
// synced to a log on disk before the reply is sent.
part offer_rules
part offer_specs
part crew_specs

import time
import server/members
import server/private_rows { Private }
import server/saved_state
import server/store
import ../share/booth { Booth, Hue, JobName, Note }
import ../share/headcounts { Headcount, Headcounts }
import ../share/hours { Span }
import ../share/terms { Shift, with_shift }
import ./fair
import ./roles { Role }
import ./saved_offer { SavedOffer, Slot }

// A form shows the message that follows each `where`.
pub type UserName = Text
  where not it.is_blank() and it.char_count() <= 100, "Enter a name of up to 100 characters."

// A few are kept, so that an organizer on an old screen is told whose offer was withdrawn.
pub const most_spent_offers = 10

// Jobs are listed by `position`, and then by id.
pub data SavedJob {
  name: JobName,
  duties: Note = "",
  hue: Hue = 1,
  position: Int = 0,
  minimum: Headcount = 0,
}

pub data SavedDay { open: Span, needs: Headcounts }

// What the planner was proposing when an organizer last confirmed or moved someone, by offer id.
pub data SavedDraft { proposed: Map<Text, List<Shift>> = Map() }

pub fn SavedDraft.proposed_under(self, offer_id: Str) -> List<Shift> {
  @proposed.get(offer_id) else []
}

pub data OfferIndexes { volunteer: store.Index<Text>, date: store.Index<time.Date> }

pub OfferIndexes is store.Indexes<Text, Private<SavedOffer>> {
  fn add_keys(edit self, _id: Text, stored: Private<SavedOffer>) {
    @volunteer.add(stored.owner)
    @date.add(stored.read_for_index(@date).date)
  }
}

pub type State {
  pub booth: Booth? = none,
  pub names: store.Table<Text, UserName> = store.Table(),  // by user id
  pub days: store.Table<time.Date, SavedDay> = store.Table(),
  pub drafts: store.Table<time.Date, SavedDraft> = store.Table(),
  pub jobs: store.Table<Text, SavedJob> = store.Table(),  // by id

  // The ids of the removed jobs that had each name, by its `name_key`. Offers rule out the last,
  // and it's used again if that name is added. There are others only if a job was renamed to it.
  pub removed_jobs: store.Table<Text, List<Text>> = store.Table(),

  // By id. Each is owned by its volunteer.
  pub offers: store.Table<Text, Private<SavedOffer>, store.InMemory, OfferIndexes> = store.Table(),
}

pub State is store.Tables

pub const database = saved_state.Database<State>.new()

// Users sign in with an email address that they've shown is theirs. Their session is in a cookie.
pub const store_options: saved_state.Options = saved_state.Options {
  members: members.Options {
    token_transport: :cookie,
    names: :confirmed_emails,
    // So that an admin who leaves can be removed by another. Any admin can then demote or disable
    // the rest, so say that in your README.
    top_role: Role.admin.rank(),
  },
}

pub State is saved_state.Stored {
  keeps_members = true
  keeps_jobs = true
  staff_role = Role.organizer.rank()  // The lowest rank for an export that takes `Staff`.

  // This runs after every change, whichever mutation, job or sign-up made it. If a rule is broken,
  // nothing is saved. Those with a `proved require` are also proved of every mutation.
  fn rules(before: State, after: State, edit tx: saved_state.Tx) {
    State { booth, names, days, jobs, removed_jobs, offers, drafts: _ } = after
    is_organizer = tx.role >= Role.organizer.rank()

    only_own_name = names.all_changes(before.names, (member_id, _, _) => member_id == tx.user_id)
    kept_names =
      tx.keeps_rule("only an organizer can set someone else's name", only_own_name or is_organizer)
    proved require kept_names

    same_setup = booth == before.booth
      and days.all_changes(before.days, (_, _, _) => false)
      and jobs.all_changes(before.jobs, (_, _, _) => false)
      and removed_jobs.all_changes(before.removed_jobs, (_, _, _) => false)
    kept_setup = tx.keeps_rule("only an organizer can set up the booth", same_setup or is_organizer)
    proved require kept_setup

    own_terms = offers.all_changes(before.offers, (_, was, now) => {
      not has_new_terms(was, now) or (belongs_to(tx.user_id, was) and belongs_to(tx.user_id, now))
    })

    kept_terms = tx.keeps_rule("only the volunteer can make, change or extend an offer", own_terms)
    proved require kept_terms

    no_new_terms = offers.all_changes(before.offers, (_, was, now) => not has_new_terms(was, now))
    shifts_stay = offers.all_changes(before.offers, (_, was, now) => has_shifts_of(now, was))
    kept_shifts = tx.keeps_rule(
      "a new or changed offer never moves a confirmed shift",
      no_new_terms or shifts_stay,
    )
    proved require kept_shifts

    only_withdraws = offers.all_changes(before.offers, (_, was, now) => {
      belongs_to(tx.user_id, was) and (has_shifts_of(now, was) or is_withdrawn(now))
    })

    kept_canceling = tx.keeps_rule(
      "a member can only cancel a shift by withdrawing their own offer",
      only_withdraws or is_organizer,
    )
    proved require kept_canceling

    no_new_hours = offers.all_changes(
      before.offers,
      (_, was, now) => has_shifts_of(was, now) or follows_request(was, now),
    )
    kept_confirming =
      tx.keeps_rule("only an organizer can confirm a shift", no_new_hours or is_organizer)
    proved require kept_confirming

    no_new_request = offers.all_changes(
      before.offers,
      (_, was, now) => request_in(now) is none or request_in(now) == request_in(was),
    )
    kept_asking =
      tx.keeps_rule("only an organizer can ask for extra hours", no_new_request or is_organizer)
    proved require kept_asking

    stays_withdrawn = offers.all_changes(before.offers, (_, was, now) => {
      if is_withdrawn(now) { has_shifts_of(was, now) } else { now is none or not is_withdrawn(was) }
    })

    kept_withdrawals =
      tx.keeps_rule("a withdrawn offer can't be confirmed or brought back", stays_withdrawn)
    proved require kept_withdrawals

    is_needed = offers.all_changes(before.offers, (_, was, now) => after.needs_new_hours(was, now))
    tx.guard_rule("nobody is confirmed for a job that's full", is_needed)

    // A day only has room for so many of one person's other offers, so this limits all their rows.
    is_tidy = offers.all_changes(before.offers, (id, was, now) => {
      was is not none or after.has_few_spent_offers(id, now)
    })

    tx.guard_rule("nobody can pile up withdrawn offers", is_tidy)

    // This proves that no mutation overfills a job, or breaks one of the invariants below.
    if not tx.skips_proof {
      proved require after.is_safe_after(before)
    }
  }

  fn invariants(before: State, after: State, edit checks: saved_state.Checks) {
    // This compares one person's offers. Within an offer, its type keeps the shifts apart.
    no_clash = after.offers.all_changes(before.offers, (id, _, now) => after.has_no_clash(id, now))
    checks.guard_rule("nobody has two jobs at once", no_clash)

    // The planner fills each offer by itself, so this is what keeps its proposals apart.
    no_overlap =
      after.offers.all_changes(before.offers, (id, _, now) => after.has_no_overlap(id, now))
    checks.guard_rule("one person's offers can't overlap", no_overlap)

    // Each of these can be broken from either end: by saving an offer, or by changing the setup.
    in_open_hours = after.offers.all_changes(before.offers, (_, _, now) => after.is_open_for(now))
      and after.days.all_changes(before.days, (date, _, _) => after.is_open_for_all_on(date))
    checks.guard_rule("the booth is open on an offer's day, and during its shifts", in_open_hours)

    jobs_exist = after.offers.all_changes(before.offers, (_, _, now) => after.has_jobs_for(now))
      and after.jobs.all_changes(before.jobs, (_, _, job) => {
        job is not none or after.has_jobs_for_all()
      })

    checks.guard_rule("every confirmed shift is at one of the booth's jobs", jobs_exist)

    // The proofs take it that a server starts on valid rows. This tests them again, in a way that
    // a proof can follow.
    is_starting = before.offers.size() == 0
    checks.guard_rule("the saved offers are valid", not is_starting or after.has_valid_offers())
    prove if is_starting and checks.have_passed() { after.is_valid() }
    proved require if before.is_valid() and checks.have_passed() { after.is_valid() }
  }
}
