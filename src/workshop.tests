import tasks
import server/scenarios { kill, start }
import ../share/schedule { Schedule }
import ./depot { depot_with_brakes, hour, open_depot }
import ./main { play }
import ./people
import ./repairs
import ./services

with scenarios

test "a sign-off restarts that job's count, and no other" {
  play(() => {
    yard = open_depot()
    yard.set_job(yard.t1, "Brakes", 1_000)
    yard.set_job(yard.t1, "Grease", 1_000)
    yard.set_job(yard.t2, "Brakes", 1_000)
    _ = yard.drive(1_200, -20, -2, [yard.t1, yard.t2])
    yard.service(yard.t1, "Brakes", 0)
    kill()
    start([])
    expect yard.job(yard.t1, "Brakes").wear.run_km == 0
      and yard.job(yard.t1, "Brakes").claimed is none
    expect yard.job(yard.t1, "Grease").wear.run_km == 1_200
    expect yard.job(yard.t2, "Brakes").wear.run_km == 1_200
  })
}

test "a trip that's entered late counts before or after a service, by when it happened" {
  play(() => {
    yard = open_depot()
    yard.set_job(yard.t1, "Brakes", 1_000)
    yard.service(yard.t1, "Brakes", -50)
    (departure, arrival, counted) =
      each((-70, -60, 0), (-60, -50, 0), (-55, -45, 700), (-50, -40, 700))
    _ = yard.drive(700, departure, arrival, [yard.t1])
    expect yard.job(yard.t1, "Brakes").wear.run_km == counted and yard.distances()[0] == 700
  })
}

test "a service that's signed off late doesn't wipe the trips since it was done" {
  play(() => {
    yard = open_depot()
    yard.set_job(yard.t1, "Brakes", 1_000)
    _ = yard.drive(900, -70, -60, [yard.t1])
    _ = yard.drive(250, -40, -30, [yard.t1])
    yard.service(yard.t1, "Brakes", -80)
    expect yard.job(yard.t1, "Brakes").wear.run_km == 1_150
    yard.service(yard.t1, "Brakes", -50)
    expect yard.job(yard.t1, "Brakes").wear.run_km == 250
  })
}

test "of three people who claim a job at once, one gets it and the others are told who" {
  play(() => {
    yard = open_depot()
    yard.set_job(yard.t1, "Brakes", 1_000)
    claiming = Server.workshop.claim_job(yard.card(yard.t1, "Brakes"))
    crew = [copy yard.mick, copy yard.mo, copy yard.manager]
    simulate(only: [], () => {
      replies = tasks.map_index(crew.size, i => crew[i].post_call(claiming))
      winner = yard.job(yard.t1, "Brakes").claimed?.name else "Nobody"
      expect replies.count(reply => reply.status() == 200) == 1
      expect replies.count(reply => reply.contains("{winner} has claimed that job")) == 2
    })
  })
}

test "a driver can't claim a job, sign one off or hand one back" {
  play(() => {
    yard = open_depot()
    yard.set_job(yard.t1, "Brakes", 1_000)
    if each(true, false) { yard.claim_job(yard.t1, "Brakes") }
    card = yard.card(yard.t1, "Brakes")
    for call in [
      Server.workshop.claim_job(card),
      Server.workshop.sign_off(card, none, ""),
      Server.workshop.hand_back(card),
    ] {
      expect yard.dee.send(call) fails e and e.message.contains("Only mechanics")
    }

    expect yard.dee.send(Server.jobs.of_trailer(yard.t1))[0].actions.is_empty()
  })
}

test "only its mechanic signs off a claimed job, though the manager can hand it back" {
  play(() => {
    yard = open_depot()
    yard.set_job(yard.t1, "Brakes", 1_000)
    yard.claim_job(yard.t1, "Brakes")
    card = yard.card(yard.t1, "Brakes")
    signing = Server.workshop.sign_off(card, none, "")
    expect yard.mo.send(signing) fails e and e.message == "Mick has claimed that job."
    expect yard.manager.send(signing) fails e and e.message == "Mick has claimed that job."
    expect yard.mo.send(Server.workshop.hand_back(card)) fails e
      and e.message == "Mick has claimed that job."
    yard.manager.send(Server.workshop.hand_back(card))
    expect yard.mick.send(signing) fails e and e.message.contains("isn't claimed")
  })
}

test "a hand-back from a screen that's behind doesn't take a job or a defect from its next mechanic" {
  play(() => {
    yard = depot_with_brakes()
    rattle = yard.report(yard.t1, "Rattle", :safe)
    yard.claim_job(yard.t1, "Brakes")
    yard.claim_defect(yard.t1, rattle)
    hand_backs = [
      Server.workshop.hand_back(yard.card(yard.t1, "Brakes")),
      Server.repairs.hand_back(yard.defect_card(yard.t1, rattle)),
    ]
    for call in hand_backs { yard.mick.send(call) }
    yard.mo.send(Server.workshop.claim_job(yard.card(yard.t1, "Brakes")))
    yard.mo.send(Server.repairs.claim_defect(yard.defect_card(yard.t1, rattle)))
    for call in hand_backs {
      expect yard.manager.send(call) fails e and e.code == "changed_elsewhere"
    }

    expect yard.job(yard.t1, "Brakes").claimed?.name == "Mo"
    expect yard.defects(yard.t1).map(it => it.claimed?.name) == [some("Mo")]
  })
}

test "a job that has been removed can't be claimed from a screen that's behind" {
  play(() => {
    yard = depot_with_brakes()
    job = yard.job(yard.t1, "Brakes")
    yard.manager.send(Server.jobs.remove(job.id, Seen.of(job.schedule)))
    expect yard.mick.send(Server.workshop.claim_job(Seen.of(job.card))) fails e
      and e.message == "That job has been removed."
  })
}

test "a job that has been finished can't be claimed or signed off from a screen that's behind" {
  play(() => {
    yard = open_depot()
    yard.set_job(yard.t1, "Brakes", 1_000)
    as_free = yard.card(yard.t1, "Brakes")
    yard.claim_job(yard.t1, "Brakes")
    signing = Server.workshop.sign_off(yard.card(yard.t1, "Brakes"), none, "")
    yard.mick.send(signing)
    expect yard.mick.send(signing) fails e and e.message.contains("isn't claimed")
    expect yard.mo.send(Server.workshop.claim_job(as_free)) fails e
      and e.message.contains("just been signed off")
    yard.claim_job(yard.t1, "Brakes")
    expect yard.mick.send(signing) fails e and e.code == "changed_elsewhere"
  })
}

test "a sign-off can't be dated in the future, or before the last one" {
  play(() => {
    yard = open_depot()
    yard.set_job(yard.t1, "Brakes", 1_000)
    yard.service(yard.t1, "Brakes", -10)
    (done, reason) = each((1, "in the future"), (-11, "before this job was last done"))
    expect yard.service(yard.t1, "Brakes", done) fails e and e.message.contains(reason)
  })
}

test "a job that a fast clock set as last done is signed off for just now, at that time" {
  play(() => {
    yard = open_depot()
    brakes = Schedule {
      title: "Brakes",
      every_km: 1_000,
      last_done: hour(0) + 4m,
      unlogged_km: 700,
    }

    yard.manager.send(Server.jobs.add([yard.t1], brakes))
    yard.claim_job(yard.t1, "Brakes")
    card = yard.card(yard.t1, "Brakes")
    expect yard.mick.send(Server.workshop.sign_off(card, hour(0), "")) fails e
      and e.message.contains("before this job was last done")
    yard.mick.send(Server.workshop.sign_off(card, none, ""))
    expect yard.mo.send(Server.services.recent()).map(it => it.done_at) == [hour(0) + 4m]
    expect yard.job(yard.t1, "Brakes").wear.run_km == 0
  })
}

test "a sign-off from a fast clock doesn't hold up the next one either" {
  play(() => {
    yard = open_depot()
    yard.set_job(yard.t1, "Brakes", 1_000)
    for done_at in [some(hour(0) + 4m), none] {
      yard.claim_job(yard.t1, "Brakes")
      yard.mick.send(Server.workshop.sign_off(yard.card(yard.t1, "Brakes"), done_at, ""))
    }

    signed = yard.mo.send(Server.services.recent())
    expect signed.map(it => it.done_at) == [hour(0) + 4m, hour(0) + 4m]
    expect yard.job(yard.t1, "Brakes").card.last_service_id == signed[0].id
  })
}

test "a mechanic who leaves or becomes a driver loses their claims, and the others keep theirs" {
  play(() => {
    yard = open_depot()
    yard.set_job(yard.t1, "Brakes", 1_000)
    yard.set_job(yard.t1, "Grease", 1_000)
    yard.claim_job(yard.t1, "Brakes")
    yard.mo.send(Server.workshop.claim_job(yard.card(yard.t1, "Grease")))
    signing = Server.workshop.sign_off(yard.card(yard.t1, "Brakes"), none, "")
    yard.manager.send(
      each(
        Server.people.set_role(yard.mick_id, :driver),
        Server.people.set_disabled(yard.mick_id, true),
      )
    )
    expect yard.mo.send(Server.jobs.of_trailer(yard.t1)).filter_map(job => job.claimed?.name)
      == ["Mo"]
    expect yard.mick.send(signing) fails e and e.kind is :forbidden | :signed_out
  })
}
