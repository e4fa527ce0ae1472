import tasks
import server/scenarios { anonymous, kill, start }
import ./depot { hour, open_depot, run }
import ./main { play }
import ./people
import ./state { volume_of }
import ./trip_log

with scenarios

test "a trip adds its distance to each trailer that it lists, and to no other" {
  play(() => {
    yard = open_depot()
    _ = yard.drive(1_500, -50, -30, [yard.t1, yard.t2])
    _ = yard.drive(320, -30, -25, [yard.t2])
    expect yard.distances() == [1_500, 1_820, 0]
  })
}

test "a trailer that's listed twice is refused, and so is a trip with none" {
  play(() => {
    yard = open_depot()
    call = Server.trips.log(run(yard.dee_id, 100, -5, -1, [yard.t1]))
    listed = "\"{yard.t1}\""
    body = call.body.replace(listed, each("", "{listed},{listed}"))
    expect yard.dee.post("/_calls/trips/log", body)
      .contains("Tick from 1 to 12 different trailers.")
    expect yard.distances() == [0, 0, 0]
  })
}

test "a trip counts once, even if it's sent again after the server is killed" {
  play(() => {
    yard = open_depot()
    same_call = yard.dee.with_header("idempotency-key", "k1")
    logging = Server.trips.log(run(yard.dee_id, 700, -9, -1, [yard.t1]))
    id = same_call.send(logging)
    kill()
    start([])
    expect same_call.send(logging) == id
    expect yard.distances() == [700, 0, 0]
  })
}

test "when two drivers log the run that they shared at the same moment, it counts once" {
  play(() => {
    yard = open_depot()
    crew = [(copy yard.dee, copy yard.dee_id), (copy yard.dan, copy yard.dan_id)]
    replies = tasks.map_index(2, i => {
      crew[i].0.post_call(Server.trips.log(run(crew[i].1, 900, -12, -1 - i, [yard.t1, yard.t2])))
    })

    expect replies.count(reply => reply.status() == 200) == 1
    expect replies.count(reply => reply.contains("T1 is already logged on")) == 1
    expect yard.distances() == [900, 900, 0]
  })
}

test "a trip that can't have happened is refused, with the reason" {
  play(() => {
    yard = open_depot()
    expect yard.drive(100, -5, 1, [yard.t1]) fails e and e.message.contains("in the future")
    expect yard.drive(100, -5, -5, [yard.t1]) fails e and e.message.contains("after the departure")
    expect yard.drive(100, -722, -1, [yard.t1]) fails e and e.message.contains("over 30 days")
    expect yard.drive(100, -5, -1, [yard.t1, "nothing"]) fails e
      and e.message.contains("isn't in the fleet")
    expect yard.distances() == [0, 0, 0]
  })
}

// The logbook begins a new volume 1,761 hours before a scene starts.
test "a trip of the longest kind still holds its trailers, even into the next volume" {
  play(() => {
    yard = open_depot()
    expect volume_of(hour(-1_762)) != volume_of(hour(-1_761))
    long = (-2_480, -1_760)
    short = (-2_481, -2_479)
    (first, second) = each((long, short), (short, long))
    trip = run(yard.dee_id, 900, first.0, first.1, [yard.t1])
    other = run(yard.dee_id, 100, second.0, second.1, [yard.t1])
    _ = yard.dee.send(Server.trips.log(trip, confirmed_arrival: trip.arrival))
    expect yard.dee.send(Server.trips.log(other, confirmed_arrival: other.arrival)) fails e
      and e.message.contains("already logged")
  })
}

test "only a driver or the manager logs that driver's trip" {
  play(() => {
    yard = open_depot()
    for_dee = Server.trips.log(run(yard.dee_id, 100, -5, -1, [yard.t1]))
    expect anonymous().send(for_dee) fails e and e.kind is :signed_out
    expect yard.dan.send(for_dee) fails e and e.message.contains("another driver's name")
    _ = yard.manager.send(for_dee)

    for_mick = Server.trips.log(run(yard.mick_id, 100, -5, -1, [yard.t2]))
    expect yard.mick.send(for_mick) fails e and e.message.contains("Only drivers")
    expect yard.manager.send(for_mick) fails e and e.message == "Choose one of the drivers."
    expect yard.distances() == [100, 0, 0]
  })
}

test "a correction moves the distance, and keeps what the trip said before" {
  play(() => {
    yard = open_depot()
    wrong = run(yard.dee_id, 150, -20, -2, [yard.t1, yard.t2])
    right = Journey { ..wrong, km: 1_500, trailer_ids: [yard.t2, yard.t3] }
    id = yard.dee.send(Server.trips.log(wrong))
    _ = yard.dee.send(Server.trips.correct(id, Edit.of(wrong, right)))
    _ = yard.dee.send(Server.trips.correct(id, Edit.of(right, right)))
    expect yard.distances() == [0, 1_500, 1_500]
    corrections = yard.mick.send(Server.trip_log.one(id)).corrections
    expect corrections.map(it => (copy it.signature.name, copy it.was.journey)) == [("Dee", wrong)]
  })
}

test "a correction is held to the same rules as a new trip" {
  play(() => {
    yard = open_depot()
    _ = yard.drive(100, -40, -30, [yard.t1])
    saved = run(yard.dee_id, 200, -20, -10, [yard.t1])
    id = yard.dee.send(Server.trips.log(saved))
    (changed, reason) = each(
      (Journey { ..saved, departure: hour(-31) }, "already logged"),
      (Journey { ..saved, arrival: hour(2) }, "in the future"),
      (Journey { ..saved, driver_id: yard.dan_id }, "another driver's name"),
    )
    expect yard.dee.send(Server.trips.correct(id, Edit.of(saved, changed))) fails e
      and e.message.contains(reason)
  })
}

test "nobody else but the manager corrects or strikes out a driver's trip" {
  play(() => {
    yard = open_depot()
    saved = run(yard.dee_id, 200, -20, -10, [yard.t1])
    id = yard.dee.send(Server.trips.log(saved))
    correcting =
      Server.trips.correct(id, Edit.of(saved, Journey { ..saved, km: 9, driver_id: yard.dan_id }))
    for other in [copy yard.dan, copy yard.mick] {
      expect not other.send(Server.trip_log.one(id)).may_change
      expect other.send(correcting) fails e and e.kind is :forbidden
      expect other.send(Server.trips.strike_out(id, Seen.of(saved))) fails e
        and e.kind is :forbidden
    }

    _ = yard.manager.send(correcting)
    expect yard.distances() == [9, 0, 0]
  })
}

test "a screen that's out of date can't undo a correction, or strike out the corrected trip" {
  play(() => {
    yard = open_depot()
    saved = run(yard.dee_id, 200, -20, -10, [yard.t1])
    id = yard.dee.send(Server.trips.log(saved))
    _ = yard.manager.send(Server.trips.correct(id, Edit.of(saved, Journey { ..saved, km: 250 })))
    stale = Edit.of(saved, Journey { ..saved, destination: "Katherine" })
    expect yard.dee.send(Server.trips.correct(id, stale)) fails e and e.code == "changed_elsewhere"
    expect yard.dee.send(Server.trips.strike_out(id, Seen.of(saved))) fails e
      and e.code == "changed_elsewhere"
    expect yard.distances() == [250, 0, 0]
  })
}

test "a trip that's struck out counts for nothing, and frees its trailers" {
  play(() => {
    yard = open_depot()
    saved = run(yard.dee_id, 200, -20, -10, [yard.t1, yard.t2])
    id = yard.dee.send(Server.trips.log(saved))
    yard.dee.send(Server.trips.strike_out(id, Seen.of(saved)))
    expect yard.dee.send(Server.trips.correct(id, Edit.of(saved, Journey {
      ..saved,
      km: 5,
    }))) fails e and e.message == "That trip has been struck out."

    _ = yard.drive(30, -20, -10, [yard.t1])
    expect yard.distances() == [30, 0, 0]
  })
}

test "a driver who has left gets no new trips, though the manager can correct their old ones" {
  play(() => {
    yard = open_depot()
    saved = run(yard.dee_id, 200, -20, -10, [yard.t1])
    id = yard.dee.send(Server.trips.log(saved))
    yard.manager.send(Server.people.set_disabled(yard.dee_id, true))
    another = Server.trips.log(run(yard.dee_id, 100, -5, -1, [yard.t2]))
    expect yard.manager.send(another) fails e and e.message == "Choose one of the drivers."
    _ = yard.manager.send(Server.trips.correct(id, Edit.of(saved, Journey { ..saved, km: 250 })))
    expect yard.distances() == [250, 0, 0]
  })
}
