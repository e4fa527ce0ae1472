import server/scenarios
import ./depot { hour, open_depot }
import ./main { play }

with scenarios

fn brakes() -> Schedule {
  Schedule { title: "Brakes", every_km: 5_000, last_done: hour(-50) }
}

test "a job counts the trips since it was last done, on top of what wasn't logged" {
  play(() => {
    yard = open_depot()
    _ = yard.drive(900, -70, -60, [yard.t1])
    _ = yard.drive(1_500, -40, -20, [yard.t1])
    yard.manager.send(Server.jobs.add([yard.t1, yard.t2], Schedule { ..brakes(), unlogged_km: 30 }))
    expect yard.job(yard.t1, "Brakes").wear == Wear { every_km: 5_000, run_km: 1_530 }
    expect yard.job(yard.t2, "Brakes").wear.run_km == 30
  })
}

test "each job has its own count, and the most pressing comes first" {
  play(() => {
    yard = open_depot()
    yard.manager.send(Server.jobs.add([yard.t1], brakes()))
    yard.set_job(yard.t1, "Grease", 5_500)
    _ = yard.drive(900, -70, -60, [yard.t1])
    _ = yard.drive(100, -9, -8, [yard.t1])
    expect yard.dee.send(Server.jobs.of_trailer(yard.t1)).map(job => job.wear.km_left())
      == [4_500, 4_900]
  })
}

test "a job isn't set for any trailer if one of them already has it" {
  play(() => {
    yard = open_depot()
    yard.set_job(yard.t2, "BRAKES ", 1_000)
    expect yard.manager.send(Server.jobs.add([yard.t1, yard.t2], brakes())) fails e
      and e.message == "T2 already has a job with that name."
    expect yard.dee.send(Server.jobs.of_trailer(yard.t1)).is_empty()
  })
}

test "a job can't have been last done in the future" {
  play(() => {
    yard = open_depot()
    adding = Server.jobs.add([yard.t1], Schedule { ..brakes(), last_done: hour(each(1, 900_000)) })
    expect yard.manager.send(adding) fails e and e.message.contains("in the future")
  })
}

test "only the manager sets, changes or removes a job" {
  play(() => {
    yard = open_depot()
    yard.manager.send(Server.jobs.add([yard.t1], brakes()))
    id = yard.job(yard.t1, "Brakes").id
    stretching = Server.jobs.update(id, Edit.of(brakes(), Schedule { ..brakes(), every_km: 9_000 }))
    for other in [copy yard.dee, copy yard.mick] {
      expect other.send(Server.jobs.add([yard.t2], brakes())) fails e and e.kind is :forbidden
      expect other.send(stretching) fails e and e.kind is :forbidden
      expect other.send(Server.jobs.remove(id, Seen.of(brakes()))) fails e and e.kind is :forbidden
    }

    stretched = yard.manager.send(stretching)
    expect yard.job(yard.t1, "Brakes").wear.km_left() == 9_000
    yard.manager.send(Server.jobs.remove(id, Seen.of(stretched)))
    expect yard.dee.send(Server.jobs.of_trailer(yard.t1)).is_empty()
  })
}

test "a sign-off clears the distance that wasn't logged, and a later edit doesn't bring it back" {
  play(() => {
    yard = open_depot()
    worn = Schedule { ..brakes(), unlogged_km: 4_000 }
    yard.manager.send(Server.jobs.add([yard.t1], worn))
    yard.service(yard.t1, "Brakes", each(-50, -10))
    change = Edit.of(worn, Schedule { ..worn, every_km: 6_000 })
    _ = yard.manager.send(Server.jobs.update(yard.job(yard.t1, "Brakes").id, change))
    expect yard.job(yard.t1, "Brakes").wear.km_left() == 6_000
  })
}

test "a job can't be removed from under its mechanic" {
  play(() => {
    yard = open_depot()
    yard.manager.send(Server.jobs.add([yard.t1], brakes()))
    yard.claim_job(yard.t1, "Brakes")
    removing = Server.jobs.remove(yard.job(yard.t1, "Brakes").id, Seen.of(brakes()))
    expect yard.manager.send(removing) fails e and e.message.contains("Mick has claimed “Brakes”")
  })
}
