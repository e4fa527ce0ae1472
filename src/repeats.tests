import tasks
import extra/data_table { Query }
import server/scenarios
import ../share/defect { Severity }
import ./depot { open_depot }
import ./history
import ./main { play }
import ./repairs
import ./services
import ./trailers

with scenarios

test "repeats go along with their kept defect, oldest report first, even on a retired trailer" {
  play(() => {
    yard = open_depot()
    ids = List.filled_by(6, n => yard.report(yard.t1, "F{n}", :safe))
    yard.manager.send(Server.trailers.set_retired(yard.t1, each(true, false)))
    for (repeat, kept) in [(4, 3), (0, 3), (1, 2)] { yard.mark(yard.t1, ids[repeat], ids[kept]) }
    expect yard.faults(yard.t1) == ["F2 + F1", "F3 + F0 + F4", "F5"]
    yard.mark(yard.t1, ids[3], ids[2])
    expect yard.faults(yard.t1) == ["F2 + F0 + F1 + F3 + F4", "F5"]
    expect yard.mo.send(Server.services.recent()).is_empty()

    // The history still says which defect was picked at the time.
    found = yard.mo.send(Server.history.of_trailer(yard.t1, Query { search: "marked F3" }))
    expect found.rows.filter_map(row => {
      if row.event is :defect(it) { "{it.fault}: {it.detail}" } else { none }
    }) == ["F3: Same as “F2”", "F0: Same as “F3”", "F4: Same as “F3”"]
  })
}

test "the kept defect is unsafe if either was, and stays with its mechanic" {
  play(() => {
    yard = open_depot()
    (first, second) = (each(Severity.safe, Severity.unsafe), each(Severity.safe, Severity.unsafe))
    (kept_id, id) = (yard.report(yard.t1, "Hiss", first), yard.report(yard.t1, "Air leak", second))
    yard.mo.send(Server.repairs.claim_defect(yard.defect_card(yard.t1, kept_id)))
    yard.mark(yard.t1, id, kept_id)
    is_unsafe = first is :unsafe or second is :unsafe
    expect yard.defects(yard.t1).map(it => (it.id, it.severity is :unsafe, it.claimed?.name))
      == [(kept_id, is_unsafe, some("Mo"))]
    expect yard.is_off_the_road(yard.t1) == is_unsafe
    expect yard.mo.send(Server.history.of_trailer(yard.t1, Query { search: "raised mick" })).total
      == if first is :safe and second is :unsafe { 1 } else { 0 }
  })
}

test "a manager's lowering covers the repeats, wherever they go next" {
  play(() => {
    yard = open_depot()
    (a, b) = (yard.report(yard.t1, "A", :unsafe), yard.report(yard.t1, "B", :unsafe))
    yard.mark(yard.t1, a, b)
    yard.manager.send(Server.defects.lower(yard.defect_card(yard.t1, b), "Taped up"))
    yard.mark(yard.t1, b, yard.report(yard.t1, "C", :safe))
    expect yard.faults(yard.t1) == ["C + A + B"] and not yard.is_off_the_road(yard.t1)
  })
}

test "marking is refused if either defect has changed since it was seen" {
  play(() => {
    yard = open_depot()
    ids = List.filled_by(3, n => yard.report(yard.t1, "F{n}", :safe))
    marking =
      Server.repeats.mark(yard.defect_card(yard.t1, ids[0]), yard.defect_card(yard.t1, ids[1]))
    match each(0..5) {
      0 => yard.dan.send(Server.defects.raise(ids[0]))
      1 => yard.dan.send(Server.defects.raise(ids[1]))
      2 => yard.mark(yard.t1, ids[2], ids[0])
      3 => yard.mark(yard.t1, ids[2], ids[1])
      else => yard.claim_defect(yard.t1, ids[1])
    }

    before = yard.defects(yard.t1)
    expect yard.mo.send(marking) fails e and e.code == "changed_elsewhere"
    expect yard.defects(yard.t1) == before
  })
}

test "a defect that has gained a repeat isn't judged or claimed from what was seen before" {
  play(() => {
    yard = open_depot()
    id = yard.report(yard.t1, "Air leak", :unsafe)
    stale = yard.defect_card(yard.t1, id)
    yard.mark(yard.t1, yard.report(yard.t1, "Losing air", :unsafe), id)
    for call in [
      Server.defects.lower(stale, "Fine"),
      Server.defects.dismiss(stale, "Fine"),
      Server.repairs.claim_defect(stale),
    ] {
      expect yard.manager.send(call) fails e and e.code == "changed_elsewhere"
    }
  })
}

test "of a marking and the kept defect's sign-off at once, the trailer stays off the road" {
  play(() => {
    yard = open_depot()
    (kept_id, id) = (yard.report(yard.t1, "Hiss", :safe), yard.report(yard.t1, "Air leak", :unsafe))
    yard.claim_defect(yard.t1, kept_id)
    kept = yard.defect_card(yard.t1, kept_id)
    marking = Server.repeats.mark(yard.defect_card(yard.t1, id), kept)
    signing = Server.repairs.sign_off(kept, "Tightened it")
    simulate(only: [], () => {
      replies = tasks.map_index(2, i => {
        if i == 0 { yard.mo.post_call(marking) } else { yard.mick.post_call(signing) }
      })

      expect replies.count(reply => reply.status() == 200) == 1 and yard.is_off_the_road(yard.t1)
      expect yard.faults(yard.t1)
        == if replies[0].status() == 200 { ["Hiss + Air leak"] } else { ["Air leak"] }
    })
  })
}
