// A trailer's trips, sign-offs and defects, newest first.
import icons { Icon }
import extra/data_table { Query, ServerPage }
import ../../share/searches
import ../../src/history { Entry }
import ./sign_off_parts { SignOffText, StrikeOutButton }
import ./wording { km, when }

// `search` is as it was typed. If that's too long, it wasn't sent, so `found` isn't its answer.
pub view TrailerHistory(found: ServerPage<Entry>, search: Text, on.query: Query) {
  live is_refused = searches.is_too_long(search)
  live columns = [
    data_table.column("what", "What happened", cell_class: "wrap", has_data: false),
    data_table.column("at", "When", sortable: false),
    data_table.column("who", "Who", has_data: false),
    data_table.column("km", "Distance", numeric: true, has_data: false),
    data_table.column("total_km", "Total", sortable: false),
  ]
  live table = data_table.table(
    if @is_refused { [] } else { found.rows },
    entry => entry.id,
    @columns,
    Query { ..found.query, search },
    server_total: if @is_refused { 0 } else { found.total },
    on.query: on.query(value),
  )

  <section>
    <header>
      <h2>"History"</h2><data_table.Search table={@table} label="Search the history"/>
    </header>
    if @is_refused {
      <p class="alert warning" role="alert">{searches.too_long}</p>
    }
    <data_table.Table
      table={@table}
      label="History"
      empty="This trailer has no trips, services or defects yet."
    >
      view cell(entry, field) { <HistoryCell entry={entry} field={field}/> }
    </data_table.Table>
    <data_table.Footer table={@table}/>
  </section>
}

view HistoryCell(entry: Entry, field: Str) {
  match (field, entry.event) {
    ("what", :trip(trip)) => <div class="event">
      <Icon name={icons.route}/><a href="/trips/{trip.id}">{trip.route}</a>
    </div>
    ("what", :sign_off(sign_off)) => <div class="event serviced">
      <Icon name={icons.wrench}/>
      <SignOffText sign_off={sign_off}/>
      <StrikeOutButton sign_off={sign_off}/>
    </div>
    ("what", :defect(noted)) => <div class="event">
      <Icon name={icons.triangle_alert}/>
      <div>
        <b>"{noted.what.label}: {noted.fault}"</b>
        if not noted.detail.is_empty() { <small>{noted.detail}</small> }
      </div>
    </div>
    ("at", _) => "{when(entry.at)}"
    ("who", :trip(trip)) => "{trip.driver}"
    ("who", :sign_off(sign_off)) => "{sign_off.mechanic}"
    ("who", :defect(noted)) => "{noted.name}"
    ("km", :trip(trip)) => "+{km(trip.km)}"
    ("total_km", _) => "{km(entry.total_km)}"
    else => ""
  }
}
