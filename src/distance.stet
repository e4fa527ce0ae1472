// How far a trailer has gone. No total is ever saved. Each is worked out from the trips, so a late
// entry or a correction has nothing to bring up to date.
import ../share/journey { Journey, TripKm }

// What one trip added to a trailer that it listed.
pub data Leg { km: TripKm, departure: Moment, arrival: Moment }

pub fn total_km(legs: [Leg]) -> Int { legs.sum(leg => leg.km) }

// A trip that was under way at `moment` counts in full, so that a service comes early and not late.
pub fn km_since(legs: [Leg], moment: Moment) -> Int {
  legs.sum(leg => if leg.arrival > moment { leg.km } else { 0 })
}

pub fn km_on(trip: Journey, trailer_id: Str) -> Int {
  if trip.trailer_ids.has(trailer_id) { trip.km } else { 0 }
}
