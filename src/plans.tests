import tasks
import server/scenarios { wait }
import ./depot { hour, open_depot, run }
import ./main { play }
import ./people
import ./trailers

with scenarios

test "a plan adds no distance until it's logged, and can be logged only once" {
  play(() => {
    yard = open_depot()
    planned = run(yard.dee_id, 1_500, 1, 3, [yard.t1])
    (id, seen) = (yard.dee.send(Server.plans.add(planned)), Seen.of(planned))
    wait(9h)
    expect yard.distances() == [0, 0, 0]
    _ = yard.dee.send(Server.plans.log_as_driven(id, seen, run(yard.dee_id, 1_540, 1, 4, [
      yard.t1,
    ])))
    again = Server.plans.log_as_driven(id, seen, run(yard.dee_id, 1_500, 5, 8, [yard.t1]))
    expect yard.manager.send(again) fails e and e.message.contains("logged or cancelled")
    expect yard.distances() == [1_540, 0, 0]
  })
}

test "a plan stays if logging it is refused" {
  play(() => {
    yard = open_depot()
    planned = run(yard.dee_id, 500, 1, 9, [yard.t1])
    id = yard.dee.send(Server.plans.add(planned))
    expect yard.dee.send(Server.plans.log_as_driven(id, Seen.of(planned), planned)) fails e
      and e.message.contains("in the future")
    yard.dee.send(Server.plans.cancel(id, Seen.of(planned)))
  })
}

test "the manager logs the plan of a driver who has left, but can give them no other's" {
  play(() => {
    yard = open_depot()
    (dees, dans) = (run(yard.dee_id, 500, 1, 3, [yard.t1]), run(yard.dan_id, 700, 1, 3, [yard.t2]))
    (dees_id, dans_id) =
      (yard.dee.send(Server.plans.add(dees)), yard.dan.send(Server.plans.add(dans)))
    wait(9h)
    yard.manager.send(Server.people.set_disabled(yard.dee_id, true))
    _ = yard.manager.send(Server.plans.log_as_driven(dees_id, Seen.of(dees), dees))
    handing_over =
      Server.plans.log_as_driven(dans_id, Seen.of(dans), Journey { ..dans, driver_id: yard.dee_id })
    expect yard.manager.send(handing_over) fails e and e.message == "Choose one of the drivers."
    expect yard.distances() == [500, 0, 0]
  })
}

test "of two drivers who book a trailer at once, only one gets it" {
  play(() => {
    yard = open_depot()
    crew = [(copy yard.dee, copy yard.dee_id), (copy yard.dan, copy yard.dan_id)]
    replies = tasks.map_index(
      2,
      i => crew[i].0.post_call(Server.plans.add(run(crew[i].1, 900, 5 + i, 20, [yard.t2]))),
    )
    expect replies.count(reply => reply.status() == 200) == 1
    expect replies.count(reply => reply.contains("T2 is booked on")) == 1
    _ = yard.plan(900, 20, 30, [yard.t2])
  })
}

test "a trip can't be planned in the past, or with a retired trailer" {
  play(() => {
    yard = open_depot()
    yard.manager.send(Server.trailers.set_retired(yard.t3, true))
    expect yard.plan(100, -9, -1, [yard.t1]) fails e and e.message.contains("That time has passed")
    departure = each(-1, 1)
    expect yard.plan(100, departure, 9, [yard.t3]) fails e and e.message.contains("retired")
  })
}

test "a trailer isn't retired while it's booked" {
  play(() => {
    yard = open_depot()
    _ = yard.plan(100, 1, 9, [yard.t1])
    expect yard.manager.send(Server.trailers.set_retired(yard.t1, true)) fails e
      and e.message.contains("booked")
  })
}

test "a trailer that isn't on a plan can't be swapped out of it" {
  play(() => {
    yard = open_depot()
    planned = run(yard.dee_id, 500, 1, 9, [yard.t1])
    id = yard.dee.send(Server.plans.add(planned))
    expect yard.dee.send(Server.plans.swap(id, Seen.of(planned), yard.t2, yard.t3)) fails e
      and e.message == "That trailer isn't on this trip."
    expect yard.listed_plans().map(it => it.shown.journey) == [planned]
  })
}

test "only its driver or the manager makes, changes, cancels or logs a plan" {
  play(() => {
    yard = open_depot()
    planned = run(yard.dee_id, 500, 1, 9, [yard.t1])
    id = yard.manager.send(Server.plans.add(planned))
    delaying = Server.plans.update(id, Edit.of(planned, Journey { ..planned, arrival: hour(12) }))
    logging =
      Server.plans.log_as_driven(id, Seen.of(planned), run(yard.dan_id, 500, -9, -1, [yard.t1]))
    for other in [copy yard.dan, copy yard.mick] {
      expect other.send(Server.plans.add(planned)) fails e and e.kind is :forbidden
      expect other.send(delaying) fails e and e.kind is :forbidden
      expect other.send(Server.plans.cancel(id, Seen.of(planned))) fails e and e.kind is :forbidden
      expect other.send(logging) fails e and e.kind is :forbidden
    }

    _ = yard.dee.send(delaying)
    expect yard.manager.send(Server.plans.cancel(id, Seen.of(planned))) fails e
      and e.code == "changed_elsewhere"
  })
}
