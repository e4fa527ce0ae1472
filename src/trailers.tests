import tasks
import server/scenarios { wait }
import ./board
import ./depot { open_depot, run }
import ./main { play }
import ./plans
import ./workshop

with scenarios

test "a fleet number can't be used twice" {
  play(() => {
    yard = open_depot()
    taken = TrailerDetails { number: " t1" }
    expect yard.manager.send(Server.trailers.add(taken)) fails e
      and e.message == "There's already a trailer T1."
    renaming = Server.trailers.update(yard.t2, Edit.of(TrailerDetails { number: "T2" }, taken))
    expect yard.manager.send(renaming) fails e and e.message == "There's already a trailer T1."
  })
}

test "a retired trailer can only join a trip that left before it was retired" {
  play(() => {
    yard = open_depot()
    yard.manager.send(Server.trailers.set_retired(yard.t3, true))
    wait(3h)
    expect yard.drive(50, 1, 2, [yard.t3]) fails e
      and e.message == "T3 was retired before this trip."
    _ = yard.drive(400, -9, -1, [yard.t3])
    expect yard.distances() == [0, 0, 400]
  })
}

test "a trailer isn't retired while a mechanic is working on it" {
  play(() => {
    yard = open_depot()
    yard.set_job(yard.t1, "Brakes", 1_000)
    yard.claim_job(yard.t1, "Brakes")
    expect yard.manager.send(Server.trailers.set_retired(yard.t1, true)) fails e
      and e.message.contains("Mick has claimed")
  })
}

test "a retired trailer's jobs leave the board and can't be claimed, until it's brought back" {
  play(() => {
    yard = open_depot()
    yard.set_job(yard.t1, "Brakes", 1_000)
    _ = yard.drive(1_200, -20, -2, [yard.t1])
    yard.manager.send(Server.trailers.set_retired(yard.t1, true))
    expect yard.mick.send(Server.board.current()).jobs.is_empty()
    expect yard.job(yard.t1, "Brakes").actions.is_empty()
    expect yard.claim_job(yard.t1, "Brakes") fails e
      and e.message == "That trailer has been retired."
    yard.manager.send(Server.trailers.set_retired(yard.t1, false))
    expect yard.mick.send(Server.board.current()).jobs.map(entry => entry.lane) == [:due]
  })
}

test "if a trailer is retired just as it's booked and claimed, either that or they are refused" {
  set_time_limit(3m)
  play(() => {
    yard = open_depot()
    yard.set_job(yard.t1, "Brakes", 1_000)
    claiming = Server.workshop.claim_job(yard.card(yard.t1, "Brakes"))
    simulate(only: [], () => {
      replies = tasks.map_index(3, i => match i {
        0 => yard.manager.post_call(Server.trailers.set_retired(yard.t1, true))
        1 => yard.dee.post_call(Server.plans.add(run(yard.dee_id, 100, 1, 9, [yard.t1])))
        else => yard.mick.post_call(claiming)
      })

      is_retired = yard.mo.send(Server.trailers.one(yard.t1)).retired_at is not none
      expect replies.map(reply => reply.status() == 200)
        == [is_retired, not is_retired, not is_retired]
      expect replies.all(reply => reply.status() < 500)
    })
  })
}
