// How far a trailer has gone. No total is ever saved. Each is worked out from the trips, so a late
// entry or a correction has nothing to bring up to date.
import ../share/journey { Journey }

pub fn total_km(trips: [Journey], trailer_id: Str) -> Int {
  trips.sum(trip => km_on(trip, trailer_id))
}

// A trip that was under way at `moment` counts in full, so that a service comes early and not late.
pub fn km_since(trips: [Journey], trailer_id: Str, moment: Moment) -> Int {
  trips.sum(trip => if trip.arrival > moment { km_on(trip, trailer_id) } else { 0 })
}

pub fn km_on(trip: Journey, trailer_id: Str) -> Int {
  if trip.trailer_ids.has(trailer_id) { trip.km } else { 0 }
}

// Wherever a trip is in the log, it adds its distance once to each of its trailers, and nothing to
// any other.
pub proof fn a_trip_counts_once(trips: [Journey], at: Size, id: Text) {
  require at < trips.size

  spec added = total_km(trips, id) - total_km(trips[..at] + trips[at + 1..], id)
  claim added == if trips[at].trailer_ids.has(id) { trips[at].km } else { 0 }
}

// Only a trip's own times say which side of a service it's on, and not its place in the log.
pub proof fn a_trip_counts_by_when_it_happened(
  trips: [Journey],
  at: Size,
  id: Text,
  service: Moment,
) {
  require at < trips.size

  spec trip = trips[at]
  spec added = km_since(trips, id, service) - km_since(trips[..at] + trips[at + 1..], id, service)
  claim if trip.arrival <= service or not trip.trailer_ids.has(id) { added == 0 }

  // No distance that might have been run since the service is left out.
  claim if service < trip.arrival and trip.trailer_ids.has(id) { added == trip.km }
}
