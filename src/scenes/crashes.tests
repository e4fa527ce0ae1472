// Each of these sends a call while the server is killed or its disk fails, and then sends it again
// as the page would.
import calls { Seen }
import server/scenarios { wait }
import ../defects
import ../depot { open_depot, run }
import ../main { play }
import ../plans
import ../repairs
import ../repeats
import ../services
import ../workshop

with scenarios

test "a planned trip becomes exactly one logged trip" {
  set_time_limit(3m)
  play(() => {
    yard = open_depot()
    planned = run(yard.dee_id, 700, -9, 1, [yard.t1, yard.t2])
    driven = run(yard.dee_id, 710, -9, 0, [yard.t1, yard.t2])
    id = yard.dee.send(Server.plans.add(planned))
    logging = Server.plans.log_as_driven(id, Seen.of(planned), driven)
    same_call = yard.dee.with_header("idempotency-key", "k1")
    _ = simulate(() => same_call.post_call(logging))
    _ = same_call.send(logging)
    expect yard.distances() == [710, 710, 0] and yard.listed_plans().is_empty()
  })
}

test "a claimed job gets exactly one sign-off" {
  set_time_limit(3m)
  play(() => {
    yard = open_depot()
    yard.set_job(yard.t1, "Brakes", 1_000)
    yard.claim_job(yard.t1, "Brakes")
    signing = Server.workshop.sign_off(yard.card(yard.t1, "Brakes"), none, "")
    same_call = yard.mick.with_header("idempotency-key", "k1")
    _ = simulate(() => same_call.post_call(signing))
    same_call.send(signing)
    expect yard.mo.send(Server.services.recent()).size == 1
      and yard.job(yard.t1, "Brakes").claimed is none
  })
}

test "a defect is reported exactly once, and gets exactly one sign-off" {
  set_time_limit(3m)
  play(() => {
    yard = open_depot()
    same_call = yard.mick.with_header("idempotency-key", "k1")
    reporting = Server.defects.report(yard.t1, "Air leak", :unsafe)
    if each(true, false) {
      _ = simulate(() => same_call.post_call(reporting))
      id = same_call.send(reporting)
      expect yard.defects(yard.t1).map(it => it.id) == [id]
    } else {
      id = yard.dee.send(reporting)
      yard.claim_defect(yard.t1, id)
      signing = Server.repairs.sign_off(yard.defect_card(yard.t1, id), "Replaced hose")
      _ = simulate(() => same_call.post_call(signing))
      same_call.send(signing)
      expect yard.mo.send(Server.services.recent()).size == 1 and yard.defects(yard.t1).is_empty()
    }
  })
}

test "a marking closes the repeat, moves its repeats and raises the kept defect, all or nothing" {
  set_time_limit(3m)
  play(() => {
    yard = open_depot()
    (kept_id, id) = (yard.report(yard.t1, "A", :safe), yard.report(yard.t1, "B", :unsafe))
    yard.mark(yard.t1, yard.report(yard.t1, "C", :safe), id)
    marking = Server.repeats.mark(yard.defect_card(yard.t1, id), yard.defect_card(yard.t1, kept_id))
    same_call = yard.mick.with_header("idempotency-key", "k1")
    _ = simulate(() => same_call.post_call(marking))
    expect yard.is_off_the_road(yard.t1)
      and yard.faults(yard.t1).join(", ") is "A, B + C" | "A + B + C"
    same_call.send(marking)
    expect yard.is_off_the_road(yard.t1) and yard.faults(yard.t1) == ["A + B + C"]
  })
}
