import calls { Seen }
import server/scenarios { wait }
import ./board
import ./depot { open_depot, run }
import ./main { play }
import ./plans

with scenarios

test "a forecast counts driven trips and earlier plans, but not its own plan twice" {
  play(() => {
    yard = open_depot()
    yard.set_job(yard.t1, "Brakes", 2_000)
    _ = yard.drive(300, -9, -1, [yard.t1])
    _ = yard.plan(1_500, 50, 70, [yard.t1])
    _ = yard.plan(1_000, 10, 30, [yard.t1])
    listed = yard.listed_plans()
    expect listed[0].forecast.train[0].km_left_on_arrival == 700
      and listed[0].forecast.train[0].obstacle is none
    expect listed[1].forecast.train[0].falling_due.map(due => due.after_km) == [700]
  })
}

test "a plan that was held up for a service still counts toward the next one" {
  play(() => {
    yard = open_depot()
    yard.set_job(yard.t1, "Grease", 5_000)
    _ = yard.plan(3_000, 1, 5, [yard.t1])
    wait(9h)
    yard.service(yard.t1, "Grease", 8)

    next = yard.plan(3_000, 100, 140, [yard.t1])
    outlook = copy yard.dee.send(Server.outlooks.one(next)).forecast.train[0]
    expect outlook.planned_km == 3_000 and outlook.falling_due.map(due => due.after_km) == [2_000]
    expect yard.mick.send(Server.board.current()).jobs.filter_map(it => it.needed_for?.plan_id)
      == [next]

    another = yard.plan(3_000, 50, 90, [yard.t2])
    expect yard.dee.send(Server.outlooks.one(another)).forecast.spares.map(it => it.trailer.number)
      == ["T3"]
  })
}

test "the board brings a job forward for the first plan that it would fall due on" {
  play(() => {
    yard = open_depot()
    yard.set_job(yard.t1, "Brakes", 2_500)
    yard.set_job(yard.t2, "Grease", 500)
    _ = yard.plan(999, 80, 90, [yard.t1])
    middle = yard.plan(1_500, 50, 70, [yard.t1])
    expect yard.mick.send(Server.board.current()).jobs.is_empty()
    _ = yard.plan(1_000, 10, 20, [yard.t1])
    jobs = yard.mick.send(Server.board.current()).jobs
    expect jobs.size == 1 and jobs[0].lane == :coming_up and jobs[0].needed_for?.plan_id == middle
  })
}

test "a spare is swapped in only if it's still a spare" {
  play(() => {
    yard = open_depot()
    yard.set_job(yard.t2, "Brakes", 2_000)
    planned = run(yard.dee_id, 1_500, 10, 30, [yard.t1])
    id = yard.dee.send(Server.plans.add(planned))
    expect yard.dee.send(Server.outlooks.one(id)).forecast.spares.size == 2
    match each("driven", "booked", "claimed") {
      "driven" => _ = yard.drive(500, -9, -1, [yard.t2])
      "booked" => _ = yard.plan(10, 29, 40, [yard.t2])
      else => yard.claim_job(yard.t2, "Brakes")
    }

    expect yard.dee.send(Server.plans.swap(id, Seen.of(planned), yard.t1, yard.t2)) fails e
      and e.message.contains("T2 is no longer a spare")
    swapping = Server.plans.swap(id, Seen.of(planned), yard.t1, yard.t3)
    expect yard.dan.send(swapping) fails e and e.kind is :forbidden
    yard.dee.send(swapping)
    expect yard.dee.send(Server.outlooks.one(id)).shown.journey.trailer_ids == [yard.t3]
    expect yard.manager.send(swapping) fails e and e.code == "changed_elsewhere"
  })
}

test "the board puts first the jobs that the next trips are waiting for" {
  play(() => {
    yard = open_depot()
    yard.set_job(yard.t1, "Brakes", 100)
    yard.set_job(yard.t2, "Brakes", 200)
    yard.set_job(yard.t3, "Brakes", 300)
    _ = yard.drive(900, -9, -1, [yard.t1, yard.t2, yard.t3])
    _ = yard.plan(50, 30, 31, [yard.t2])
    _ = yard.plan(50, 10, 11, [yard.t3])
    jobs = yard.mick.send(Server.board.current()).jobs
    expect jobs.map(entry => entry.job.trailer.number) == ["T3", "T2", "T1"]
  })
}
