// Where an organizer says how many people each job needs, hour by hour.
import calls
import time
import extra/data_table
import ../../share/booth { Job }
import ../../share/headcounts { Headcount }
import ../../share/hours { Span }
import ../../share/wording
import ../../src/days { Day }
import ../../src/jobs
import ./hours_editor { HoursEditor }
import ./layout { Field, Shell }
import ./parts { HourSelect, JobBadge, JobSelect }

view NeedsScreen(date: time.Date) at "/setup/{date}" in Shell {
  live day = await Server.days.one(date)
  live all_jobs = await Server.jobs.list()
  var is_changing_hours = false

  <title>"People needed on {wording.day(date)}"</title>
  <header>
    <hgroup>
      <h1>"People needed on {wording.day(date)}"</h1>
      <p>"{wording.hour_count(@day.needs.total())} of help, from {wording.span(@day.open)}"</p>
    </hgroup>
    <button class="ghost" on.click={@is_changing_hours = true}>"Change hours"</button>
    <a class="button" href="/plan?date={date}">"See the plan"</a>
  </header>
  if @all_jobs.is_empty() {
    <p class="empty"><a href="/setup">"Add the booth's jobs first."</a></p>
  } else {
    <FillForm day={@day} all_jobs={@all_jobs}/>
    <NeedsTable day={@day} all_jobs={@all_jobs}/>
    <p class="muted">"Each number is saved as soon as you change it."</p>
  }
  if @is_changing_hours {
    <HoursEditor day={@day} on.close={@is_changing_hours = false}/>
  }
}

view FillForm(day: Day, all_jobs: [Job]) {
  live open = day.open

  // allow(unchecked-edit): the day's hours are only suggested, and this form doesn't change them.
  <form class="card field-row" on.submit={await Server.days.set_need(day.date, form)}>
    <JobSelect choices={all_jobs} name="job_id"/>
    <HourSelect
      label="From"
      first={@open.from}
      last={@open.to - 1}
      name="span.from"
      value="{@open.from}"
    />
    <HourSelect
      label="Until"
      first={@open.from + 1}
      last={@open.to}
      name="span.to"
      value="{@open.to}"
    />
    <Field label="How many" name="people" type="number" value="2" required/>
    <button>"Fill in these hours"</button>
  </form>
}

view NeedsTable(day: Day, all_jobs: List<Job>) {
  live columns = [data_table.column("name", "Job", sortable: false, width: 130)]
    + day.open.hours()
      .map(hour => data_table.column("{hour}", wording.hour(hour), width: 72, has_data: false))
  live table = data_table.table(all_jobs, job => job.id, @columns, is_paged: false)

  <data_table.Table table={@table} label="People needed" cards={false} class="pin-first">
    view cell(job, field) {
      if field.to_int() is some(hour) {
        <NeedField day={day} job={job} hour={hour}/>
      } else {
        <JobBadge job={job}/>
      }
    }
  </data_table.Table>
}

view NeedField(day: Day, job: Job, hour: Int) {
  live people = day.needs.at(job.id, hour)

  <input
    class="need hue-{job.hue}"
    class.none={@people == 0}
    inputmode="numeric"
    aria-label="{job.name} at {wording.hour(hour)}"
    value="{@people}"
    on.change={
      await Server.days.set_need(
        day.date,
        job.id,
        Span { from: hour, to: hour + 1 },
        read_headcount(value),
      )
    }
  />
}

// An empty box means that nobody is needed.
fn read_headcount(typed: Str) -> Headcount {
  if typed.is_blank() { return 0 }
  if typed.trim().to_int() is some(number) and Headcount.of(number) is some(people) {
    return people
  }

  fail calls.invalid("Enter a number of people from 0 to 99.")
}
