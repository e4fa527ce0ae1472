// The log of trips, which the server sends a page at a time.
import icons { Icon }
import extra/data_table { DataTable, Query }
import ../../share/searches
import ../../src/account
import ../../src/outlooks
import ../../src/trip_log { ListedTrip }
import ./plan_tile { PlanTile }
import ./plates { Plates }
import ./shell { Shell }
import ./wording { km, when }

view TripsScreen(
  edit search: Text = "",
  edit filter: Text = "",
  edit sort: Text = "",
  edit page: Int = 1,
  edit page_size: Int = 25,
  edit mine: Bool = false,
) at "/trips" in Shell {
  live me = await Server.account.me()
  live my_plans = await Server.outlooks.own_next()
  live found = await Server.trip_log.list(
    Query {
      search: if searches.is_too_long(@search) { "" } else { @search },
      filter: @filter,
      sort: @sort,
      page: @page,
      page_size: @page_size,
    },
    @mine,
  )

  // The server's refusal would take the whole screen away, with the box that the search is in.
  live is_refused = searches.is_too_long(@search)
  live query = Query {
    search: @search,
    filter: @filter,
    sort: @sort,
    page: @page,
    page_size: @page_size,
  }

  live columns = [
    data_table.column("route", "Trip", sortable: false),
    data_table.column("arrival", "Arrived"),
    data_table.column("driver", "Driver", sortable: false),
    data_table.column("numbers", "Trailers", sortable: false),
    data_table.column("km", "Distance", sortable: false, numeric: true),
  ]
  live table = data_table.table(
    if @is_refused { [] } else { @found.rows },
    trip => trip.id,
    @columns,
    @query,
    default_sort: "-arrival",
    server_total: if @is_refused { 0 } else { @found.total },
    is_loading: not @is_refused and @found.query != @query,
    on.query: (@search, @filter, @sort, @page, @page_size) = value.parts(),
  )

  <title>"Trips"</title>
  <header>
    <hgroup>
      <h1>"Trips"</h1><p>"Each trip adds its distance to the trailers that it pulled."</p>
    </hgroup>
    if @me.may_drive {
      <a class="button primary" href="/trips/new"><Icon name={icons.plus}/>"Log a trip"</a>
    }
  </header>
  if not @my_plans.is_empty() {
    <h2>"Your next trips"</h2>
    <ul class="tiles broad">
      for plan in @my_plans { <PlanTile plan={plan}/> }
    </ul>
    <h2>"The log"</h2>
  }
  if @is_refused {
    <p class="alert warning" role="alert">{searches.too_long}</p>
  }
  <DataTable table={@table} label="Trips" empty="No trips have been logged yet.">
    view filters() {
      if @me.may_drive {
        <label>
          <input type="checkbox" role="switch" checked={edit @mine} on.change={@page = 1}/>
          "Only mine"
        </label>
      }
    }
    view cell(trip, field) { <TripCell trip={trip} field={field}/> }
  </DataTable>
}

view TripCell(trip: ListedTrip, field: Str) {
  match field {
    "route" => {
      <a class="row-link" class.struck-out={trip.is_struck_out} href="/trips/{trip.id}">
        {trip.route}
      </a>
      if trip.is_struck_out {
        " " <span class="badge">"Struck out"</span>
      } else if trip.is_corrected {
        " " <span class="badge">"Corrected"</span>
      }
    }
    "arrival" => "{when(trip.arrival)}"
    "driver" => "{trip.driver}"
    "numbers" => <Plates numbers={trip.numbers}/>
    else => <span class.struck-out={trip.is_struck_out}>{km(trip.km)}</span>
  }
}
