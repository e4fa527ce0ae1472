// The whole fleet in one table.
import icons { Icon }
import extra/data_table { DataTable, FilterOption }
import ../../share/trailer_details { Condition, Kind }
import ../../src/account
import ../../src/trailers { ListedTrailer }
import ./plates { Plate }
import ./shell { Shell }
import ./trailer_forms { NewTrailerDialog }
import ./wording { km, km_to_go }

view TrailersScreen() at "/trailers" in Shell {
  live me = await Server.account.me()
  live fleet = await Server.trailers.list()
  live kinds = Kind.all.map(it => FilterOption { value: it.name, label: it.label })
  live conditions = Condition.all.map(it => FilterOption { value: it.name, label: it.label })
  live columns = [
    data_table.column("number", "Trailer"),
    data_table.column("kind", "Kind", options: @kinds, also_shows: ["description"]),
    data_table.column("condition", "Condition", options: @conditions, cell_class: "card-top"),
    data_table.column("next_job", "Next job"),
    data_table.column("km_to_next_job", "Due"),
    data_table.column("total_km", "Distance"),
  ]
  live table = data_table.table(@fleet, trailer => trailer.id, @columns)
  var is_adding = false

  <title>"Trailers"</title>
  <header>
    <hgroup><h1>"Trailers"</h1><p>"How far each has gone, and what it needs next."</p></hgroup>
    if @me.may_manage {
      <button class="primary" on.click={@is_adding = true}>
        <Icon name={icons.plus}/>"Add a trailer"
      </button>
    }
  </header>
  <DataTable table={@table} label="Trailers" empty="There are no trailers yet.">
    view cell(trailer, field) { <TrailerCell trailer={trailer} field={field}/> }
  </DataTable>
  if @is_adding { <NewTrailerDialog on.close={@is_adding = false}/> }
}

view TrailerCell(trailer: ListedTrailer, field: Str) {
  match field {
    "number" => <a class="row-link" href="/trailers/{trailer.id}">
      <Plate number={trailer.number}/>
    </a>
    "kind" => <span>"{trailer.kind.label} " <span class="muted">{trailer.description}</span></span>
    "condition" => {
      <Status condition={trailer.condition}/>
      if trailer.condition is :retired and trailer.is_off_the_road {
        " " <Status condition={:off_the_road}/>
      }
    }
    "next_job" => "{trailer.next_job}"
    "km_to_next_job" => if trailer.km_to_next_job is some(left) { "{km_to_go(left)}" }
    else => "{km(trailer.total_km)}"
  }
}

view Status(condition: Condition) {
  <span class="status {tone(condition)}">{condition.label}</span>
}

table tone(condition: Condition) -> Literal {
  :off_the_road or :due => "danger"
  :soon                 => "warning"
  :fine                 => "success"
  else                  => "muted"
}
