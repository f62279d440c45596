// The confirmed shifts, to search and print.
import icons { Icon }
import extra/data_table { DataTable }
import ../../share/wording
import ../../src/roster
import ./layout { Shell }
import ./parts { JobBadge }

view RosterScreen() at "/roster" in Shell {
  live entries = await Server.roster.list()
  live columns = [
    data_table.column("name", "Volunteer", filter: true),
    data_table.column("date", "Day", searchable: false, also_shows: ["day"]),
    data_table.column("span.from", "Time", searchable: false, also_shows: ["time"]),
    data_table.column("job.name", "Job", filter: true),
    data_table.column("hours", "Hours"),
  ]
  live table = data_table.table(@entries, entry => entry.id, @columns, is_paged: false)
  live shown = @table.matching_rows()

  <title>"Roster"</title>
  <header>
    <hgroup>
      <h1>"Roster"</h1>
      <p>
        "{@shown.size.with_noun("shift", "shifts")}, {wording.hour_count(@shown.sum(entry => entry.hours))}"
      </p>
    </hgroup>
    <button on.click={Window.print()}><Icon name={icons.printer}/>"Print"</button>
  </header>
  <DataTable table={@table} label="Confirmed shifts" empty="No shifts have been confirmed yet.">
    view cell(entry, field) {
      match field {
        "date" => "{entry.day}"
        "span.from" => "{entry.time}"
        "job.name" => <JobBadge job={entry.job}/>
        else => "{@table.cell_text(entry, field)}"
      }
    }
  </DataTable>
}
