// A trailer's trips and services in one list, in the order in which they happened.
import fields
import extra/data_table { Query, ServerPage }
import server/backend { User }
import ../share/searches
import ./access
import ./services
import ./services { ShownService }
import ./state { State }
import ./trip_log
import ./trip_log { ListedTrip }

pub type Event = trip(ListedTrip) | service(ShownService)

// `total_km` is how far the trailer had gone once this had happened.
pub data Entry { key id: Text, at: Moment, event: Event, total_km: Int = 0 }

pub Entry is fields.Fields

export query of_trailer(
  user: User,
  db: State,
  trailer_id: Text,
  query: Query,
) -> ServerPage<Entry> {
  claim if succeeds { query.search.char_count() <= 200 }

  searches.check_length(query.search)
  var total_km: Int = access.trailer(db, trailer_id).details.starting_km

  // The sort is stable, so a trip that arrived at the very time of a service stays before it.
  var entries = trip_entries(db, trailer_id) + service_entries(db, user, trailer_id)
  entries.sort_by(entry => entry.at)
  for edit entry in entries {
    if entry.event is :trip(trip) { total_km += trip.km }
    entry.total_km = total_km
  }

  entries.reverse()
  query.page_of(entries)
}

fn trip_entries(db: State, trailer_id: Str) -> List<Entry> {
  db.trips.all_by(it => it.trailer).under(trailer_id).keys().map(id => {
    trip = trip_log.listed(db, id)
    Entry { id, at: trip.arrival, event: :trip(trip) }
  })
}

fn service_entries(db: State, user: User, trailer_id: Str) -> List<Entry> {
  db.services.all_with_key(it => it.trailer, trailer_id).map(row => {
    service = services.show(db, access.reader(user), row.key(), row.value())
    Entry { id: row.key(), at: service.done_at, event: :service(service) }
  })
}
