// Shows that a walk through one volume of the index gives just what a filter on the log would.
part of logbook

spec fn is_in_volume(trip: Trip, trailer_id: Str, number: Int) -> Bool {
  has_pulled(trip, trailer_id) and volume_of(trip.journey.arrival) == number
}

// They're in the order of their ids, so none is there twice.
spec fn are_from_volume(rows: [(Text, Trip)], db: State, trailer_id: Str, number: Int) -> Bool {
  (every (id, trip) in rows {
    identical(db.trips.row(id), some(trip)) and is_in_volume(trip, trailer_id, number)
  })
    and every i in 0..rows.size {
      every j in 0..i { rows[j].0 < rows[i].0 }
    }
}

proof fn are_the_whole_volume(rows: [(Text, Trip)], db: State, trailer_id: Str, number: Int) {
  require are_from_volume(rows, db, trailer_id, number)
  require every id: Text {
    if db.trips.row(id) is some(trip) and is_in_volume(trip, trailer_id, number) {
      any done in rows { done.0 == id }
    }
  }

  spec log = db.trips.entries()
  claim identical(
    rows.map(((_, trip)) => leg_of(trip)),
    legs(log, trailer_id).filter(leg => volume_of(leg.arrival) == number),
  )

  same_members_sorted(
    rows,
    log.filter(((_, trip)) => is_in_volume(trip, trailer_id, number)),
    (a, b) => a.0 < b.0,
  )
  filters_combine(log, trailer_id, number)
}

proof fn filters_combine(log: [(Text, Trip)], trailer_id: Str, number: Int) {
  claim identical(
    log
      .filter(((_, trip)) => is_in_volume(trip, trailer_id, number))
      .map(((_, trip)) => leg_of(trip)),
    legs(log, trailer_id).filter(leg => volume_of(leg.arrival) == number),
  )

  if log.size > 0 { filters_combine(log[..log.size - 1], trailer_id, number) }
}
