// Small views that several screens use.
import ../../share/booth { Job }
import ../../share/wording

pub view JobBadge(job: Job) { <span class="badge hue-{job.hue}">{job.name}</span> }

// Marks a place that a job can't run without. The words beside it have to say so too.
pub view Alarm() { <i class="alarm" aria-hidden="true">"!"</i> }

pub view DialogButtons(accept: Str, on.cancel) {
  <footer>
    <button type="button" on.click={on.cancel()}>"Cancel"</button>
    <button class="primary">{accept}</button>
  </footer>
}

pub view HourSelect(label: Str, first: Int, last: Int, ...select) {
  <label>
    {label}
    <select ...>
      for hour in first..=last { <option value="{hour}">{wording.hour(hour)}</option> }
    </select>
  </label>
}

pub view JobSelect(choices: [Job], ...select) {
  <label>
    "Job"
    <select ...>
      for job in choices { <option value={job.id}>{job.name}</option> }
    </select>
  </label>
}
