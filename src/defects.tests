import calls { Seen }
import tasks
import server/scenarios { wait }
import ./depot { hour, open_depot, run }
import ./main { play }
import ./plans
import ./trailers

with scenarios

test "anyone reports a defect, which is dated now and names them" {
  play(() => {
    yard = open_depot()
    wait(1h)
    for person in [copy yard.dan, copy yard.mo, copy yard.manager] {
      _ = person.send(Server.defects.report(yard.t1, "Air leak", :unsafe))
    }

    found = yard.defects(yard.t1)
    expect found.map(it => it.reported.name) == ["Dan", "Mo", "Manager"]
    expect found.all(it => hour(1) <= it.reported.at < hour(1) + 1m)
    expect yard.defects(yard.t2).is_empty()
  })
}

test "a report on a trailer that's retired or missing is refused" {
  play(() => {
    yard = open_depot()
    yard.manager.send(Server.trailers.set_retired(yard.t1, true))
    expect yard.report(yard.t1, "Air leak", :safe) fails e and e.message == "T1 has been retired."
    expect yard.report("missing", "Air leak", :safe) fails e and e.kind is :not_found
  })
}

test "the server refuses a report that's blank, too long, or neither safe nor unsafe" {
  play(() => {
    yard = open_depot()
    for (fault, choice, status) in [
      ("", `,"severity":"safe"`, 400),
      ("  ", `,"severity":"safe"`, 400),
      ("é".repeat(201)[..], `,"severity":"safe"`, 400),
      ("Air leak", "", 400),
      ("Air leak", `,"severity":""`, 400),
      ("é".repeat(200)[..], `,"severity":"safe"`, 200),
    ] {
      body = "\{\"trailer_id\":\"{yard.t1}\",\"fault\":\"{fault}\"{choice}}"
      expect yard.dee.post("/_calls/defects/report", body).status() == status
    }

    expect yard.defects(yard.t1).size == 1
  })
}

test "a plan with a trailer that's off the road can be logged as driven, or cancelled" {
  play(() => {
    yard = open_depot()
    planned = run(yard.dee_id, 700, -9, 1, [yard.t1])
    id = yard.dee.send(Server.plans.add(planned))
    _ = yard.report(yard.t1, "Air leak", :unsafe)
    if each(true, false) {
      driven = run(yard.dee_id, 710, -9, 0, [yard.t1])
      _ = yard.dee.send(Server.plans.log_as_driven(id, Seen.of(planned), driven))
      expect yard.distances() == [710, 0, 0]
    } else {
      yard.dee.send(Server.plans.cancel(id, Seen.of(planned)))
    }

    expect yard.listed_plans().is_empty()
  })
}

test "a plan that's made as its trailer is reported is either refused or says so" {
  play(() => {
    yard = open_depot()
    planning = Server.plans.add(run(yard.dan_id, 700, 5, 9, [yard.t1]))
    reporting = Server.defects.report(yard.t1, "Air leak", :unsafe)
    simulate(only: [], () => {
      replies = tasks.map_index(2, i => {
        if i == 0 { yard.dan.post_call(planning) } else { yard.dee.post_call(reporting) }
      })

      expect replies[1].status() == 200
      expect yard.listed_plans().map(plan => plan.forecast.train[0].is_off_the_road)
        == if replies[0].contains("off the road") { [] } else { [true] }
    })
  })
}
