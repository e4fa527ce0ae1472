import ./depot { hour, run }
import ./logbook
import ./state { Stamp, State, Trip }

// These are out of order, as they are when a trip is entered late.
fn logged(trailer_id: Str) -> List<Leg> {
  var db = State {}
  for i, journey in [
    run("dee", 400, 20, 25, ["a"]),
    run("dee", 1_000, 0, 10, ["a", "b"]),
    run("dee", 30, 12, 13, ["b"]),
  ] {
    db.trips.insert("{i}", Trip { journey, logged: Stamp { by_id: "dee", at: hour(30) } })
  }

  logbook.legs_of(db, trailer_id)
}

test "a trailer has gone as far as the trips that it joined" {
  expect ["a", "b", "c"].map(id => total_km(logged(id))) == [1_400, 1_030, 0]
  expect total_km([]) == 0
}

test "a trip counts after a service unless it had arrived by then" {
  expect [0, 9, 10, 20, 24, 25].map(n => km_since(logged("a"), hour(n)))
    == [1_400, 1_400, 400, 400, 400, 0]
}

test "trips overlap unless one has arrived when the other leaves" {
  trip = run("dee", 100, 10, 20, ["a"])
  expect not trip.overlaps(hour(5), hour(10)) and not trip.overlaps(hour(20), hour(25))
  (departure, arrival) = each((5, 11), (19, 25), (12, 13), (5, 25), (10, 20))
  expect trip.overlaps(hour(departure), hour(arrival))
}
