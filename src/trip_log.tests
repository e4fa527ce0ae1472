import server/scenarios
import ./depot { open_depot }
import ./main { play }

test "the log is paged by when trips arrived, and not by when they were entered" with scenarios {
  play(() => {
    yard = open_depot()
    for n in 1..=12 { _ = yard.drive(n, -2 * n - 1, -2 * n, [yard.t1]) }
    second = yard.mick.send(Server.trip_log.list(Query { page: 2, page_size: 10 }, false))
    expect second.total == 12 and second.rows.map(trip => trip.km) == [11, 12]
    expect yard.mick.send(Server.trip_log.list(Query { sort: "arrival" }, false)).rows[0].km == 12
  })
}
