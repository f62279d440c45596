// Small views that several screens use.
import ../../share/booth { Job }

pub view JobBadge(job: Job) { <span class="badge hue-{job.hue}">{job.name}</span> }

pub view DialogButtons(accept: Str, on.cancel) {
  <footer>
    <button type="button" on.click={on.cancel()}>"Cancel"</button>
    <button class="primary">{accept}</button>
  </footer>
}
