// The whole fleet in one table.
import extra/data_table { DataTable }
import ../../src/trailers
import ./shell { Shell }

view TrailersScreen() at "/" in Shell {
  live fleet = await Server.trailers.list()
  live columns = [
    data_table.column("number", "Trailer", also_shows: ["description"]),
    data_table.column("kind", "Kind"),
    data_table.column("total_km", "Distance"),
  ]
  live table = data_table.table(@fleet, trailer => trailer.id, @columns)

  <title>"Trailers"</title>
  <h1>"Trailers"</h1>
  <DataTable table={@table} label="Trailers" empty="There are no trailers yet.">
    view cell(trailer, field) {
      match field {
        "number" => "{trailer.number}"
        "kind" => "{trailer.kind.label}"
        else => "{trailer.total_km.with_commas()} km"
      }
    }
  </DataTable>
}
