// A trailer's trips and services, newest first.
import icons { Icon }
import extra/data_table { Query, ServerPage }
import ../../src/history { Entry }
import ./service_parts { ServiceText, StrikeOutService }
import ./wording { km, when }

pub view TrailerHistory(found: ServerPage<Entry>, on.query: Query) {
  live columns = [
    data_table.column("what", "What happened", cell_class: "wrap", has_data: false),
    data_table.column("at", "When", sortable: false),
    data_table.column("who", "Who", has_data: false),
    data_table.column("km", "Distance", numeric: true, has_data: false),
    data_table.column("total_km", "Total", sortable: false),
  ]
  live table = data_table.table(
    found.rows,
    entry => entry.id,
    @columns,
    found.query,
    server_total: found.total,
    on.query: on.query(value),
  )

  <section>
    <h2>"History"</h2>
    <data_table.Table
      table={@table}
      label="History"
      empty="This trailer has no trips or services yet."
    >
      view cell(entry, field) { <HistoryCell entry={entry} field={field}/> }
    </data_table.Table>
    <data_table.Footer table={@table}/>
  </section>
}

view HistoryCell(entry: Entry, field: Str) {
  match (field, entry.event) {
    ("what", :trip(trip)) => <div class="event">
      <Icon name={icons.route}/><a href="/trips/{trip.id}">{trip.route}</a>
    </div>
    ("what", :service(service)) => <div class="event serviced">
      <Icon name={icons.wrench}/>
      <ServiceText service={service}/>
      <StrikeOutService service={service}/>
    </div>
    ("at", _) => "{when(entry.at)}"
    ("who", :trip(trip)) => "{trip.driver}"
    ("who", :service(service)) => "{service.mechanic}"
    ("km", :trip(trip)) => "+{km(trip.km)}"
    ("total_km", _) => "{km(entry.total_km)}"
    else => ""
  }
}
