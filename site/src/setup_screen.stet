// Where an organizer describes the booth and lists its jobs and days.
import editing { Draft }
import locale
import text_search
import widgets/combobox
import widgets/toasts
import ../../share/booth { Booth }
import ../../src/days
import ../../src/fair
import ../../src/jobs
import ./day_list { DayList }
import ./job_list { JobList }
import ./layout { Field, Shell }

view SetupScreen() at "/setup" in Shell {
  live zones = await Server.fair.time_zones()
  live details = await Server.fair.details()
  live all_days = await Server.days.list()
  live all_jobs = await Server.jobs.list()

  <title>"Set up the booth"</title>
  <h1>"Set up the booth"</h1>
  <div class="columns">
    <BoothForm details={@details} zones={@zones}/>
    if @details is not none {
      <div class="wide stack"><JobList all_jobs={@all_jobs}/><DayList all_days={@all_days}/></div>
    }
  </div>
}

view BoothForm(details: Booth?, zones: [Text]) {
  var own_zone = locale.zone_name() else "UTC"
  var draft = Draft.of(details).preset((edit new) => if details is none {
    new.set(Booth { name: "Pancake booth", directions: "", time_zone: @own_zone })
  })

  live typed_zone = @draft.time_zone.text().replace(" ", "_")

  <form
    class="card booth-form"
    edits={edit @draft}
    key={1}
    on.submit={
      await Server.fair.save_details(form)
      toasts.show("The booth's details are saved.", kind: :success)
    }
  >
    <h2>"The booth"</h2>
    <Field label="Name" value={edit @draft.name} required/>
    <label>"Where to report" <textarea value={edit @draft.directions}></textarea></label>
    <label>
      "Time zone at the fair"
      <combobox.Combobox
        text={@draft.time_zone.text()}
        options={zones.filter(zone => text_search.contains(zone, @typed_zone))}
        form-part={edit @draft.time_zone}
        on.input={@draft.time_zone.set(value)}
        on.pick={@draft.time_zone.set(value)}
      >
        view row(zone) { {zone} }
      </combobox.Combobox>
    </label>
    <footer><button class.primary={details is none}>"Save details"</button></footer>
  </form>
}
