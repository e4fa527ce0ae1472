import tasks
import server/scenarios
import ../share/defect { Severity }
import ./depot { open_depot }
import ./main { play }
import ./outlooks
import ./people
import ./services
import ./trailers

with scenarios

test "of three people who claim a defect at once, one gets it and the others are told who" {
  play(() => {
    yard = open_depot()
    id = yard.report(yard.t1, "Air leak", :unsafe)
    claiming = Server.repairs.claim_defect(yard.defect_card(yard.t1, id))
    crew = [copy yard.mick, copy yard.mo, copy yard.manager]
    simulate(only: [], () => {
      replies = tasks.map_index(crew.size, i => crew[i].post_call(claiming))
      winner = yard.defects(yard.t1)[0].claimed?.name else "Nobody"
      expect replies.count(reply => reply.status() == 200) == 1
      expect replies.count(reply => reply.contains("{winner} has claimed that defect")) == 2
    })
  })
}

test "a claimed defect keeps its trailer in the workshop until it's handed back" {
  play(() => {
    yard = open_depot()
    (id, plan_id) = (yard.report(yard.t1, "Torn mudflap", :safe), yard.plan(100, 1, 2, [yard.t2]))
    yard.claim_defect(yard.t1, id)
    card = yard.defect_card(yard.t1, id)
    expect yard.dee.send(Server.outlooks.one(plan_id)).forecast.ruled_out.map(it => it.obstacle)
      == [some(:in_workshop)]
    expect yard.manager.send(Server.trailers.set_retired(yard.t1, true)) fails e
      and e.message.contains("Mick has claimed “Torn mudflap”")
    expect yard.manager.send(Server.defects.dismiss(card, "Fine")) fails e
      and e.message.contains("Mick has claimed “Torn mudflap”")
    expect yard.mo.send(Server.repairs.hand_back(card)) fails e
      and e.message == "Mick has claimed that defect."

    each(copy yard.mick, copy yard.manager).send(Server.repairs.hand_back(card))
    yard.manager.send(Server.trailers.set_retired(yard.t1, true))
    expect yard.claim_defect(yard.t1, id) fails e and e.message.contains("retired")
    expect yard.defects(yard.t1)[0].actions.is_empty()
  })
}

test "a mechanic who leaves or becomes a driver loses their defects, and the others keep theirs" {
  play(() => {
    yard = open_depot()
    yard.claim_defect(yard.t1, yard.report(yard.t1, "Air leak", :unsafe))
    other_id = yard.report(yard.t1, "Torn mudflap", :safe)
    yard.mo.send(Server.repairs.claim_defect(yard.defect_card(yard.t1, other_id)))
    yard.manager.send(
      each(
        Server.people.set_role(yard.mick_id, :driver),
        Server.people.set_disabled(yard.mick_id, true),
      )
    )
    expect yard.mo.send(Server.defects.of_trailer(yard.t1)).map(it => it.claimed?.name)
      == [none, some("Mo")]
  })
}

test "only its mechanic signs off a defect, with a note, and once" {
  play(() => {
    yard = open_depot()
    id = yard.report(yard.t1, "Air leak", :unsafe)
    expect yard.mick.send(Server.repairs.sign_off(yard.defect_card(yard.t1, id), "Done")) fails e
      and e.message.contains("isn't claimed")
    yard.claim_defect(yard.t1, id)
    signing = Server.repairs.sign_off(yard.defect_card(yard.t1, id), "Replaced hose")
    expect yard.dee.send(signing) fails e and e.kind is :forbidden
    for other in [copy yard.mo, copy yard.manager] {
      expect other.send(signing) fails e and e.message == "Mick has claimed that defect."
    }

    seen = "\{\"defect_id\":\"{id}\",\"step_count\":0,\"mechanic_id\":\"{yard.mick_id}\"}"
    for (note, status) in [("", 400), (" ", 400), ("Replaced hose", 200)] {
      body = "\{\"seen\":{seen},\"note\":\"{note}\"}"
      expect yard.mick.post("/_calls/repairs/sign_off", body).status() == status
      expect yard.is_off_the_road(yard.t1) == (status == 400)
    }

    for call in [signing, Server.defects.raise(id)] {
      expect yard.mick.send(call) fails e and e.message.contains("has been repaired")
    }
  })
}

test "a sign-off is refused if the defect has been raised since it was seen" {
  play(() => {
    yard = open_depot()
    id = yard.report(yard.t1, "Torn mudflap", :safe)
    yard.claim_defect(yard.t1, id)
    signing = Server.repairs.sign_off(yard.defect_card(yard.t1, id), "Trimmed it")
    yard.dan.send(Server.defects.raise(id))
    expect yard.mick.send(signing) fails e and e.code == "changed_elsewhere"
    expect yard.is_off_the_road(yard.t1) and yard.defects(yard.t1)[0].claimed?.name == "Mick"
  })
}

test "striking out a repair reopens the defect as it last was, and never undoes a later one" {
  play(() => {
    yard = open_depot()
    severity = each(Severity.safe, Severity.unsafe)
    id = yard.report(yard.t1, "Air leak", if severity is :safe { :unsafe } else { :safe })
    match severity {
      :safe => yard.manager.send(Server.defects.lower(yard.defect_card(yard.t1, id), "Taped up"))
      :unsafe => yard.dan.send(Server.defects.raise(id))
    }

    yard.repair(yard.t1, id, "Replaced hose")
    striking = Server.repairs.strike_out(id, yard.mo.send(Server.services.recent())[0].id)
    for other in [copy yard.dee, copy yard.mo] {
      expect other.send(striking) fails e and e.kind is :forbidden
    }

    each(copy yard.mick, copy yard.manager).send(striking)
    expect yard.defects(yard.t1).map(it => (it.severity, it.claimed is none)) == [(severity, true)]

    yard.repair(yard.t1, id, "Replaced valve")
    yard.manager.send(striking)
    expect yard.defects(yard.t1).is_empty()
    expect yard.mick.send(Server.services.recent()).map(it => (it.note, it.may_strike_out))
      == [("Replaced valve", true), ("Replaced hose", false)]
  })
}

test "the latest sign-offs are the last eight that were entered, of jobs and repairs alike" {
  play(() => {
    yard = open_depot()
    yard.set_job(yard.t1, "Brakes", 1_000)
    ids = List.filled_by(10, n => yard.report(yard.t1, "Fault {n}", :safe))
    for n in reverse 0..10 {
      yard.repair(yard.t1, ids[n], "Fixed")
      if n % 4 == 0 { yard.service(yard.t1, "Brakes", -50) }
    }

    expect yard.mo.send(Server.services.recent()).map(it => it.title)
      == ["Brakes", "Fault 0", "Fault 1", "Fault 2", "Fault 3", "Brakes", "Fault 4", "Fault 5"]
  })
}
