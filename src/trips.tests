import tasks
import server/scenarios { anonymous, kill, start }
import ./depot { open_depot, run }
import ./main { play }

with scenarios

test "a trip adds its distance to each trailer that it lists, and to no other" {
  play(() => {
    yard = open_depot()
    _ = yard.drive(1_500, -50, -30, [yard.t1, yard.t2])
    _ = yard.drive(320, -30, -25, [yard.t2])
    expect yard.distances() == [1_500, 1_820, 0]
  })
}

test "a trailer that's listed twice is refused, and so is a trip with none" {
  play(() => {
    yard = open_depot()
    call = Server.trips.log(run(yard.dee_id, 100, -5, -1, [yard.t1]))
    listed = "\"{yard.t1}\""
    body = call.body.replace(listed, each("", "{listed},{listed}"))
    expect yard.dee.post("/_calls/trips/log", body)
      .contains("Tick from 1 to 12 different trailers.")
    expect yard.distances() == [0, 0, 0]
  })
}

test "a trip counts once, even if it's sent again after the server is killed" {
  play(() => {
    yard = open_depot()
    same_call = yard.dee.with_header("idempotency-key", "k1")
    logging = Server.trips.log(run(yard.dee_id, 700, -9, -1, [yard.t1]))
    id = same_call.send(logging)
    kill()
    start([])
    expect same_call.send(logging) == id
    expect yard.distances() == [700, 0, 0]
  })
}

test "when two drivers log the run that they shared at the same moment, it counts once" {
  play(() => {
    yard = open_depot()
    crew = [(copy yard.dee, copy yard.dee_id), (copy yard.dan, copy yard.dan_id)]
    replies = tasks.map_index(2, i => {
      crew[i].0.post_call(Server.trips.log(run(crew[i].1, 900, -12, -1 - i, [yard.t1, yard.t2])))
    })

    expect replies.count(reply => reply.status() == 200) == 1
    expect replies.count(reply => reply.contains("T1 is already logged on")) == 1
    expect yard.distances() == [900, 900, 0]
  })
}

test "a trip that can't have happened is refused, with the reason" {
  play(() => {
    yard = open_depot()
    expect yard.drive(100, -5, 1, [yard.t1]) fails e and e.message.contains("in the future")
    expect yard.drive(100, -5, -5, [yard.t1]) fails e and e.message.contains("after the departure")
    expect yard.drive(100, -722, -1, [yard.t1]) fails e and e.message.contains("over 30 days")
    expect yard.drive(100, -5, -1, [yard.t1, "nothing"]) fails e
      and e.message.contains("isn't in the fleet")
    expect yard.distances() == [0, 0, 0]
  })
}

test "only a driver or the manager logs that driver's trip" {
  play(() => {
    yard = open_depot()
    for_dee = Server.trips.log(run(yard.dee_id, 100, -5, -1, [yard.t1]))
    expect anonymous().send(for_dee) fails e and e.kind is :signed_out
    expect yard.dan.send(for_dee) fails e and e.message.contains("another driver's name")
    _ = yard.manager.send(for_dee)

    for_mick = Server.trips.log(run(yard.mick_id, 100, -5, -1, [yard.t2]))
    expect yard.mick.send(for_mick) fails e and e.message.contains("Only drivers")
    expect yard.manager.send(for_mick) fails e and e.message == "Choose one of the drivers."
    expect yard.distances() == [100, 0, 0]
  })
}
