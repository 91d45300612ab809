// The table of past repairs.
import locale
import extra/data_table
import ../../src/history { Repair }
import ./layout { Shell }

view HistoryScreen() at "/repairs" in Shell {
  live past = await Server.history.repairs()
  live columns = [
    data_table.column("place", "Device or room", filter: true),
    data_table.column("at", "When", searchable: false),
    data_table.column("note", "What was done", sortable: false, cell_class: "wrapped"),
    data_table.column("technician", "By", filter: true),
    data_table.column("complaints", "Complaints", numeric: true, searchable: false),
    data_table.column("minutes_down", "Down for", numeric: true, searchable: false),
  ]
  live table =
    data_table.table(@past.repairs, repair => "{repair.serial}", @columns, default_sort: "-at")

  <title>"Repairs"</title>
  <main class="flow">
    <header>
      <hgroup>
        <h1>"Repairs"</h1>
        <p>"What has broken before, and how long it took to mend."</p>
      </hgroup>
    </header>
    <data_table.DataTable table={@table} label="Repairs" empty="Nothing has needed a repair yet.">
      view cell(repair, field) {
        match field {
          "place" => <PlaceCell repair={repair}/>
          "at" => "{locale.date_time(repair.at)}"
          "minutes_down" => "{downtime(repair.minutes_down)}"
          else => "{@table.cell_text(repair, field)}"
        }
      }
    </data_table.DataTable>
    if @past.total > @past.repairs.size {
      <p class="muted">
        "These are the latest {@past.repairs.size.with_commas()} of {@past.total.with_commas()}."
      </p>
    }
  </main>
}

view PlaceCell(repair: Repair) {
  if repair.place_id is some(id) {
    <a href="/places/{id}">{repair.place}</a>
  } else {
    "{repair.place} (removed)"
  }
}

fn downtime(minutes_down: Int?) -> Text {
  minutes = minutes_down else return "–"
  if minutes < 1 { "under 1m" } else { locale.duration(1m * minutes) }
}
