// The frame that the plan's two charts share, so that their hours line up. Each child is a `lane`
// with three parts: a label, a `track` that has a column for each hour, and a status.
import ../../share/wording
import ../../src/days { Day }

pub view Timeline(day: Day, children: view(), ...div) {
  <div class="timeline" style.--hours="{day.open.length()}" ...>
    <div class="lane axis" aria-hidden="true">
      <span></span>
      <div class="track">
        for hour in day.open.hours() { <small>{wording.short_hour(hour)}</small> }
      </div>
    </div>
    children()
  </div>
}
