import ../share/journey { Journey }
import ./depot { hour, run }
import ./state { Stamp }

// Volumes end after whole numbers of 365 days.
fn year(n: Int) -> Moment { (Moment.checked_from_ms(0) else never) + 365 * 24h * n }

test "trips are found across the ends of volumes, and before the first and after the last" {
  arrivals = [year(-3), year(0), year(57) - 1ms, year(57), year(58) + 1ms, year(100), year(900)]
  var db = State {}
  for i, arrival in arrivals.reversed() {
    journey = Journey { ..run("dee", 100, 0, 1, ["a", "b"]), departure: arrival - 1ms, arrival }
    db.trips.insert("{i}", Trip { journey, logged: Stamp { by_id: "dee", at: hour(0) } })
  }

  expect legs_of(db, "b").map(leg => leg.arrival).sorted() == arrivals
  expect legs_of(db, "c").is_empty()
  for i, moment in arrivals {
    expect legs_since(db, "b", moment).map(leg => leg.arrival).sorted() == arrivals[i + 1..]
  }
}
