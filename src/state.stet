// What the server saves, and the rules that it follows. Rows are held in memory, and each change is
// synced to a log on disk before the reply is sent.
import time
import server/members
import server/saved_state
import server/store
import ../share/booth { Booth, Hue, JobName, Note }
import ../share/headcounts { Headcounts }
import ../share/hours { Span }
import ./roles { Role }

// A form shows the message that follows each `where`.
pub type UserName = Text
  where not it.is_blank() and it.char_count() <= 100, "Enter a name of up to 100 characters."

pub data SavedJob { name: JobName, duties: Note = "", hue: Hue = 1 }

pub data SavedDay { open: Span, needs: Headcounts }

pub type State {
  pub booth: Booth? = none,
  pub names: store.Table<Text, UserName> = store.Table(),  // by user id
  pub days: store.Table<time.Date, SavedDay> = store.Table(),
  pub jobs: store.Table<Text, SavedJob> = store.Table(),  // by id
}

pub State is store.Tables

pub const database = saved_state.Database<State>.new()

// Users sign in with an email address that they've shown is theirs. Their session is in a cookie.
pub const store_options: saved_state.Options = saved_state.Options {
  members: members.Options {
    token_transport: :cookie,
    names: :confirmed_emails,
    // So that an admin who leaves can be removed by another. Any admin can then demote or disable
    // the rest, so say that in your README.
    top_role: Role.admin.rank(),
  },
}

pub State is saved_state.Stored {
  keeps_members = true
  keeps_jobs = true
  staff_role = Role.organizer.rank()  // The lowest rank for an export that takes `Staff`.

  // This runs after every change, whichever mutation, job or sign-up made it. If a rule is broken,
  // nothing is saved.
  fn rules(before: State, after: State, edit tx: saved_state.Tx) {
    State { booth, names, days, jobs } = after
    is_organizer = tx.role >= Role.organizer.rank()

    only_own_name = names.all_changes(before.names, (member_id, _, _) => member_id == tx.user_id)
    tx.guard_rule("only an organizer can set someone else's name", only_own_name or is_organizer)

    same_setup = booth == before.booth
      and days.all_changes(before.days, (_, _, _) => false)
      and jobs.all_changes(before.jobs, (_, _, _) => false)
    tx.guard_rule("only an organizer can set up the booth", same_setup or is_organizer)
  }
}
