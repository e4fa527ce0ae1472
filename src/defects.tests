import calls { Seen }
import tasks
import server/scenarios { wait }
import ./depot { hour, open_depot, run }
import ./main { play }
import ./plans
import ./trailers

with scenarios

test "anyone reports a defect, which is dated now and names them" {
  play(() => {
    yard = open_depot()
    wait(1h)
    for person in [copy yard.dan, copy yard.mo, copy yard.manager] {
      _ = yard.report(yard.t1, "Air leak", :unsafe, by: person)
    }

    found = yard.defects(yard.t1)
    expect found.map(it => it.reported.name) == ["Dan", "Mo", "Manager"]
    expect found.all(it => hour(1) <= it.reported.at < hour(1) + 1m)
    expect yard.defects(yard.t2).is_empty()
  })
}

test "a report on a trailer that's retired or missing is refused" {
  play(() => {
    yard = open_depot()
    yard.manager.send(Server.trailers.set_retired(yard.t1, true))
    expect yard.report(yard.t1, "Air leak", :safe) fails e and e.message == "T1 has been retired."
    expect yard.report("missing", "Air leak", :safe) fails e and e.kind is :not_found
  })
}

test "the server refuses a report that's blank, too long, or neither safe nor unsafe" {
  play(() => {
    yard = open_depot()
    for (fault, choice, status) in [
      ("", `,"severity":"safe"`, 400),
      ("  ", `,"severity":"safe"`, 400),
      ("é".repeat(201)[..], `,"severity":"safe"`, 400),
      ("Air leak", "", 400),
      ("Air leak", `,"severity":""`, 400),
      ("é".repeat(200)[..], `,"severity":"safe"`, 200),
    ] {
      body = "\{\"trailer_id\":\"{yard.t1}\",\"fault\":\"{fault}\"{choice}}"
      expect yard.dee.post("/_calls/defects/report", body).status() == status
    }

    expect yard.defects(yard.t1).size == 1
  })
}

test "a plan with a trailer that's off the road can be logged as driven, or cancelled" {
  play(() => {
    yard = open_depot()
    planned = run(yard.dee_id, 700, -9, 1, [yard.t1])
    id = yard.dee.send(Server.plans.add(planned))
    _ = yard.report(yard.t1, "Air leak", :unsafe)
    if each(true, false) {
      driven = run(yard.dee_id, 710, -9, 0, [yard.t1])
      _ = yard.dee.send(Server.plans.log_as_driven(id, Seen.of(planned), driven))
      expect yard.distances() == [710, 0, 0]
    } else {
      yard.dee.send(Server.plans.cancel(id, Seen.of(planned)))
    }

    expect yard.listed_plans().is_empty()
  })
}

test "a plan that's made as its trailer is reported is either refused or says so" {
  play(() => {
    yard = open_depot()
    planning = Server.plans.add(run(yard.dan_id, 700, 5, 9, [yard.t1]))
    reporting = Server.defects.report(yard.t1, "Air leak", :unsafe)
    simulate(only: [], () => {
      replies = tasks.map_index(2, i => {
        if i == 0 { yard.dan.post_call(planning) } else { yard.dee.post_call(reporting) }
      })

      expect replies[1].status() == 200
      expect yard.listed_plans().map(plan => plan.forecast.train[0].is_off_the_road)
        == if replies[0].contains("off the road") { [] } else { [true] }
    })
  })
}

test "anyone raises a defect, even from a screen that's behind, and only a manager undoes that" {
  play(() => {
    yard = open_depot()
    id = yard.report(yard.t1, "Cracked lens", :safe)
    for person in [copy yard.dan, copy yard.mick] {
      person.send(Server.defects.raise(id))
      card = yard.defect_card(yard.t1, id)
      expect card.value.step_count == 1
      for call in [Server.defects.lower(card, "Fine"), Server.defects.dismiss(card, "Fine")] {
        expect person.send(call) fails e and e.kind is :forbidden
      }

      expect person.send(Server.defects.of_trailer(yard.t1))[0].judgments.is_empty()
    }

    expect yard.is_off_the_road(yard.t1)
    yard.manager.send(Server.defects.lower(yard.defect_card(yard.t1, id), "Taped up"))
    expect not yard.is_off_the_road(yard.t1)
    expect yard.manager.send(Server.defects.lower(yard.defect_card(yard.t1, id), "Again")) fails e
      and e.message.contains("already safe")
  })
}

test "the server refuses a reason that's blank or too long" {
  play(() => {
    yard = open_depot()
    id = yard.report(yard.t1, "Air leak", :unsafe)
    (seen, path) = ("\{\"defect_id\":\"{id}\",\"step_count\":0}", each("lower", "dismiss"))
    for (reason, status) in [
      ("", 400),
      (" ", 400),
      ("é".repeat(201)[..], 400),
      ("é".repeat(200)[..], 200),
    ] {
      body = "\{\"seen\":{seen},\"reason\":\"{reason}\"}"
      expect yard.manager.post("/_calls/defects/{path}", body).status() == status
      expect yard.is_off_the_road(yard.t1) == (status == 400)
    }
  })
}

test "a judgment is refused if the defect has changed, even if it has changed back" {
  play(() => {
    yard = open_depot()
    id = yard.report(yard.t1, "Air leak", :unsafe)
    stale = yard.defect_card(yard.t1, id)
    yard.manager.send(Server.defects.lower(stale, "Taped up"))
    yard.dan.send(Server.defects.raise(id))
    for call in [Server.defects.lower(stale, "Fine"), Server.defects.dismiss(stale, "Fine")] {
      expect yard.manager.send(call) fails e and e.code == "changed_elsewhere"
    }

    expect yard.is_off_the_road(yard.t1)
  })
}

test "a dismissal is final" {
  play(() => {
    yard = open_depot()
    id = yard.report(yard.t1, "Air leak", each(Severity.safe, Severity.unsafe))
    card = yard.defect_card(yard.t1, id)
    yard.manager.send(Server.defects.dismiss(card, "Wrong trailer"))
    for call in [
      Server.defects.raise(id),
      Server.defects.lower(card, "Fine"),
      Server.defects.dismiss(card, "Fine"),
    ] {
      expect yard.manager.send(call) fails e and e.message.contains("dismissed")
    }

    expect yard.defects(yard.t1).is_empty() and not yard.is_off_the_road(yard.t1)
  })
}

test "of a raising and a dismissal at once, just one goes through" {
  play(() => {
    yard = open_depot()
    id = yard.report(yard.t1, "Cracked lens", :safe)
    dismissing = Server.defects.dismiss(yard.defect_card(yard.t1, id), "Only dirt")
    simulate(only: [], () => {
      replies = tasks.map_index(2, i => {
        if i == 0 {
          yard.dan.post_call(Server.defects.raise(id))
        } else {
          yard.manager.post_call(dismissing)
        }
      })

      expect replies.count(reply => reply.status() == 200) == 1
      expect yard.is_off_the_road(yard.t1) == (replies[0].status() == 200)
    })
  })
}
