import tasks
import server/scenarios
import ./depot { open_depot }
import ./main { play }
import ./outlooks
import ./people
import ./trailers

with scenarios

test "of three people who claim a defect at once, one gets it and the others are told who" {
  play(() => {
    yard = open_depot()
    id = yard.report(yard.t1, "Air leak", :unsafe)
    claiming = Server.repairs.claim_defect(yard.defect_card(yard.t1, id))
    crew = [copy yard.mick, copy yard.mo, copy yard.manager]
    simulate(only: [], () => {
      replies = tasks.map_index(crew.size, i => crew[i].post_call(claiming))
      winner = yard.defects(yard.t1)[0].claimed?.name else "Nobody"
      expect replies.count(reply => reply.status() == 200) == 1
      expect replies.count(reply => reply.contains("{winner} has claimed that defect")) == 2
    })
  })
}

test "a claimed defect keeps its trailer in the workshop until it's handed back" {
  play(() => {
    yard = open_depot()
    (id, plan_id) = (yard.report(yard.t1, "Torn mudflap", :safe), yard.plan(100, 1, 2, [yard.t2]))
    yard.claim_defect(yard.t1, id)
    card = yard.defect_card(yard.t1, id)
    expect yard.dee.send(Server.outlooks.one(plan_id)).forecast.ruled_out.map(it => it.obstacle)
      == [some(:in_workshop)]
    expect yard.manager.send(Server.trailers.set_retired(yard.t1, true)) fails e
      and e.message.contains("Mick has claimed “Torn mudflap”")
    expect yard.manager.send(Server.defects.dismiss(card, "Fine")) fails e
      and e.message.contains("Mick has claimed “Torn mudflap”")
    expect yard.mo.send(Server.repairs.hand_back(card)) fails e
      and e.message == "Mick has claimed that defect."

    each(copy yard.mick, copy yard.manager).send(Server.repairs.hand_back(card))
    yard.manager.send(Server.trailers.set_retired(yard.t1, true))
    expect yard.claim_defect(yard.t1, id) fails e and e.message.contains("retired")
    expect yard.defects(yard.t1)[0].actions.is_empty()
  })
}

test "a mechanic who leaves or becomes a driver loses their defects, and the others keep theirs" {
  play(() => {
    yard = open_depot()
    yard.claim_defect(yard.t1, yard.report(yard.t1, "Air leak", :unsafe))
    other_id = yard.report(yard.t1, "Torn mudflap", :safe)
    yard.mo.send(Server.repairs.claim_defect(yard.defect_card(yard.t1, other_id)))
    yard.manager.send(
      each(
        Server.people.set_role(yard.mick_id, :driver),
        Server.people.set_disabled(yard.mick_id, true),
      )
    )
    expect yard.mo.send(Server.defects.of_trailer(yard.t1)).map(it => it.claimed?.name)
      == [none, some("Mo")]
  })
}
