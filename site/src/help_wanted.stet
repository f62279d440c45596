// One day's open places, drawn as a stack of pancakes for each hour.
import markup
import ../../share/booth { Job }
import ../../share/wording
import ../../src/days { Day }
import ./offer_forms { NewOfferDialog }
import ./parts { Alarm }

// A taller stack wouldn't fit, and the number above it says the rest.
const tallest_stack = 12

pub view HelpWanted(day: Day, all_jobs: [Job]) {
  var is_offering = false

  <article class="card stack help-wanted">
    <header class="row">
      <hgroup>
        <h3>{wording.day(day.date)}</h3>
        <p>
          match day.open_places.total() {
            0 => "No open hours, but a backup is welcome"
            else => "{wording.hour_count(day.open_places.total())} still to fill"
          }
        </p>
      </hgroup>
      <button
        class="primary end"
        aria-label="Offer hours on {wording.day(day.date)}"
        on.click={@is_offering = true}
      >
        "Offer hours"
      </button>
    </header>
    <ol aria-label="People still needed in each hour">
      for hour in day.open.hours() if hour >= day.first_open_hour {
        <HourStack day={day} all_jobs={all_jobs} hour={hour}/>
      }
    </ol>
    if day.places_below_minimum.total() > 0 { <StoppedJobs day={day} all_jobs={all_jobs}/> }
  </article>
  if @is_offering {
    <NewOfferDialog day={day} all_jobs={all_jobs} on.close={@is_offering = false}/>
  }
}

view StoppedJobs(day: Day, all_jobs: [Job]) {
  <div>
    for job in all_jobs {
      stretches = day.open.stretches(hour => day.places_below_minimum.at(job.id, hour) > 0)
      if stretches.is_empty() { continue }
      when = stretches.map(it => wording.span(it)).join(" or ")
      <p class="below-minimum"><Alarm/>" {job.name} can't run from {when} without more help."</p>
    }
  </div>
}

view HourStack(day: Day, all_jobs: [Job], hour: Int) {
  live wanted = all_jobs.filter(job => day.open_places.at(job.id, hour) > 0)
  live people = @wanted.sum(job => day.open_places.at(job.id, hour))
  live detail = @wanted.map(job => "{day.open_places.at(job.id, hour)} for {job.name}").join(", ")
  live stopped = all_jobs.filter(job => day.places_below_minimum.at(job.id, hour) > 0)

  <li
    class.below-minimum={not @stopped.is_empty()}
    tabindex={if @people > 0 { "0" }}
    data-tip={if @people > 0 { markup.attribute_text(@detail) }}
  >
    if not @stopped.is_empty() {
      <Alarm/>
      <span class="sr-only">"{@stopped.map(job => Text(job.name)).join(" and ")} can't run. "</span>
    }
    <b>
      {if @people > 0 { "{@people}" } else { "✓" }}
    </b>
    for layer in 0..min(@people, tallest_stack) key layer { <span class="pancake"></span> }
    <small>{wording.short_hour(hour)}</small>
  </li>
}
