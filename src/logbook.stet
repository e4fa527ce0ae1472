// Finds the trips that a trailer joined. Those that were struck out are left out.
import ../share/journey { Journey }
import ./distance { Leg }
import ./reckoning { has_pulled, leg_of, legs, was_using }
import ./state { State, Trip, last_volume, volume_of }

part proofs/logbook

pub fn legs_of(db: State, trailer_id: Str) -> List<Leg> {
  claim is_permutation(result, legs(db.trips.entries(), trailer_id))

  volumes_from(db, trailer_id, 0)
}

// Only those that arrived after `moment`, which saves reading years of older ones.
pub fn legs_since(db: State, trailer_id: Str, moment: Moment) -> List<Leg> {
  claim is_permutation(
    result,
    legs(db.trips.entries(), trailer_id).filter(leg => leg.arrival > moment),
  )

  var found = volumes_from(db, trailer_id, volume_of(moment))
  found.retain(leg => leg.arrival > moment)
  found
}

// The ids of those that overlap `run`.
pub fn trips_during(db: State, trailer_id: Str, run: Journey) -> List<Text> {
  claim every id: Text { result.has(id) == was_using(db, id, trailer_id, run) }

  var found = List<Text>()
  for number in volume_of(run.departure)..last_volume + 1 {
    invariant every id in found { was_using(db, id, trailer_id, run) }
    invariant every id: Text {
      if was_using(db, id, trailer_id, run) and db.trips.row(id) is some(trip) {
        found.has(id) or volume_of(trip.journey.arrival) >= number
      }
    }

    for row in db.trips.all_with_key(it => it.volume, (trailer_id, number)) {
      invariant every id in found { was_using(db, id, trailer_id, run) }
      invariant every id: Text {
        if was_using(db, id, trailer_id, run) and db.trips.row(id) is some(trip) {
          found.has(id) or volume_of(trip.journey.arrival) > number or _rest.rows_left().has(id)
        }
      }

      if row.read(trip => trip.journey.overlaps(run.departure, run.arrival)) {
        found.push(row.key())
      }
    }
  }

  found
}

pub fn journey_of(db: State, trip_id: Str) -> Journey {
  db.trips.get(trip_id)?.journey else panic("an index has only saved trips")
}

fn volumes_from(db: State, trailer_id: Str, first: Int) -> List<Leg> {
  proved require 0 <= first <= last_volume
  spec all = legs(db.trips.entries(), trailer_id)
  claim is_permutation(result, all.filter(leg => volume_of(leg.arrival) >= first))

  var found = List<Leg>()
  for number in first..last_volume + 1 {
    invariant is_permutation(found, all.filter(leg => first <= volume_of(leg.arrival) < number))

    found.append(volume(db, trailer_id, number))
  }

  found
}

fn volume(db: State, trailer_id: Str, number: Int) -> List<Leg> {
  claim identical(
    result,
    legs(db.trips.entries(), trailer_id).filter(leg => volume_of(leg.arrival) == number),
  )

  var found = List<Leg>()
  spec var rows = db.trips.entries()[..0]
  for row in db.trips.all_with_key(it => it.volume, (trailer_id, number)) {
    invariant identical(found, rows.map(((_, trip)) => leg_of(trip)))
    invariant are_from_volume(rows, db, trailer_id, number)
    invariant every (id, _) in rows {
      every later: Text {
        if _rest.rows_left().has(later) { id < later }
      }
    }

    invariant every id: Text {
      if db.trips.row(id) is some(trip) and is_in_volume(trip, trailer_id, number) {
        _rest.rows_left().has(id) or any done in rows { done.0 == id }
      }
    }

    found.push(row.read(trip => Leg {
      km: trip.journey.km,
      departure: trip.journey.departure,
      arrival: trip.journey.arrival,
    }))

    spec rows = rows + [(row.key(), row.value())]
  }

  proof are_the_whole_volume(rows, db, trailer_id, number)
  found
}
