import server/scenarios
import ./depot { open_depot }
import ./history
import ./main { play }

test "the log is paged by when trips arrived, and not by when they were entered" with scenarios {
  play(() => {
    yard = open_depot()
    for n in 1..=12 { _ = yard.drive(n, -2 * n - 1, -2 * n, [yard.t1]) }
    second = yard.mick.send(Server.trip_log.list(Query { page: 2, page_size: 10 }, false))
    expect second.total == 12 and second.rows.map(trip => trip.km) == [11, 12]
    expect yard.mick.send(Server.trip_log.list(Query { sort: "arrival" }, false)).rows[0].km == 12
  })
}

test "a search of 200 characters is answered, and a longer one is refused" with scenarios {
  play(() => {
    yard = open_depot()
    _ = yard.drive(100, -9, -8, [yard.t1])
    longest = Query { search: "{each("a", "á")} ".repeat(100) }
    expect yard.dee.send(Server.trip_log.list(longest, false)).total == 1
    expect yard.dee.send(Server.history.of_trailer(yard.t1, longest)).total == 1

    (too_long, reason) =
      (Query { search: "{longest.search}a" }, "Keep the search to 200 characters.")
    expect yard.dee.send(Server.trip_log.list(too_long, false)) fails e and e.message == reason
    expect yard.dee.send(Server.history.of_trailer(yard.t1, too_long)) fails e
      and e.message == reason
  })
}
