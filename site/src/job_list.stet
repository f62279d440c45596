// The booth's jobs, as an organizer adds, changes and removes them.
import calls
import editing { Draft }
import icons { Icon }
import widgets/dialog
import ../../share/booth { Job, JobDetails }
import ../../src/jobs
import ./layout { Field }
import ./parts { DialogButtons, JobBadge }

const usual_jobs: List<JobDetails> = [
  JobDetails { name: "Grill", duties: "Pour, flip and stack. It gets hot." },
  JobDetails { name: "Batter", duties: "Mix batter and keep the grill supplied." },
  JobDetails { name: "Serving", duties: "Plate up, and pour the coffee." },
  JobDetails { name: "Till", duties: "Take orders and money. There's a stool." },
  JobDetails { name: "Cleanup", duties: "Clear tables and wash up." },
]

pub view JobList(all_jobs: [Job]) {
  var is_adding = false
  live ideas = usual_jobs.filter(idea => not all_jobs.any(job => job.name == idea.name))

  <section class="card stack">
    <header class="row">
      <h2>"Jobs"</h2>
      <button class="end" on.click={@is_adding = true}><Icon name={icons.plus}/>"Add a job"</button>
    </header>
    if all_jobs.is_empty() { <p class="empty">"What needs doing at the booth?"</p> }
    <ul class="list jobs">
      for job in all_jobs { <JobRow job={job}/> }
    </ul>
    if not @ideas.is_empty() {
      <div class="row">
        <small class="muted">"Most booths have"</small>
        for idea in @ideas key idea.name {
          <button
            class="small"
            aria-label="Add {idea.name}"
            on.click={_ = await Server.jobs.add(idea)}
          >
            <Icon name={icons.plus}/>{idea.name}
          </button>
        }
      </div>
    }
  </section>
  if @is_adding { <NewJobDialog on.close={@is_adding = false}/> }
}

view JobRow(job: Job) {
  live decision = calls.deciding_on(job)
  var is_editing = false

  <li>
    <div>
      <JobBadge job={job}/>
      <small>{job.duties}</small>
      if job.minimum > 0 {
        <small class="minimum">
          "Can't run with fewer than {job.minimum.with_noun("person", "people")}"
        </small>
      }
    </div>
    <button class="ghost small" aria-label="Edit {job.name}" on.click={@is_editing = true}>
      "Edit"
    </button>
    <button
      class="ghost small"
      aria-label="Remove {job.name}"
      on.click={
        detail = "Its numbers will be removed from every day too. If you add it again under the same name, it stays ruled out for anyone who said never to it."
        if await dialog.confirm(
          "Remove {job.name}?",
          detail: detail,
          accept: "Remove",
          is_destructive: true,
        ) {
          await Server.jobs.remove(@decision.seen)
        }
      }
    >
      "Remove"
    </button>
    if @is_editing { <JobEditor job={job} on.close={@is_editing = false}/> }
  </li>
}

view NewJobDialog(on.close) {
  <dialog.Dialog aria-label="New job" on.close={on.close()}>
    <form
      on.submit={
        _ = await Server.jobs.add(form)
        on.close()
      }
    >
      <h2>"New job"</h2>
      <Field label="Job" name="name" required/>
      <Field label="What it involves" name="duties"/>
      <Field
        label="Can't run with fewer than"
        name="minimum"
        inputmode="numeric"
        value="0"
        required
      />
      <DialogButtons accept="Add" on.cancel={on.close()}/>
    </form>
  </dialog.Dialog>
}

view JobEditor(job: Job, on.close) {
  var draft = Draft.of(job.details())

  <dialog.Dialog aria-label="Edit the job" on.close={on.close()}>
    <form
      edits={edit @draft}
      key={job.id}
      on.submit={
        await Server.jobs.change(job.id, form)
        on.close()
      }
    >
      <h2>"Edit the job"</h2>
      <Field label="Job" value={edit @draft.name} required/>
      <Field label="What it involves" value={edit @draft.duties}/>
      <Field
        label="Can't run with fewer than"
        inputmode="numeric"
        value={edit @draft.minimum}
        required
      />
      <DialogButtons accept="Save" on.cancel={on.close()}/>
    </form>
  </dialog.Dialog>
}
