// Finds the trips that a trailer joined. Those that were struck out are left out.
import ../share/journey { Journey }
import ./state { State }

pub fn journeys_of(db: State, trailer_id: Str) -> List<Journey> {
  db.trips
    .all_by(it => it.trailer)
    .under(trailer_id)
    .map(row => row.read(trip => copy trip.journey))
}

// Only those that arrived after `moment`, which saves reading years of older ones.
pub fn journeys_since(db: State, trailer_id: Str, moment: Moment) -> List<Journey> {
  recent = db.trips.all_by(it => it.trailer).under(trailer_id).after((trailer_id, moment))
  recent.map(row => row.read(trip => copy trip.journey))
}
