// Claiming a defect and handing it back, as workshop.stet does for a job.
import calls { Seen }
import server/backend { Tx, User }
import ./access
import ./defects
import ./defects { DefectCard }
import ./state { Defect, Defects, State }

export mutation claim_defect(_user: User, edit db: State, edit tx: Tx, seen: Seen<DefectCard>) {
  id = seen.value.defect_id
  var defect = access.writer(tx).defect_to_work_on(db, id, :claim_it)
  seen.check_unchanged(defects.card(id, defect))
  if defects.is_retired(db, defect) { fail calls.invalid("That trailer has been retired.") }
  defect.claimed = state.stamp(tx)
  db.defects.put(id, defect)
}

export mutation hand_back(_user: User, edit db: State, edit tx: Tx, seen: Seen<DefectCard>) {
  id = seen.value.defect_id
  var defect = access.writer(tx).defect_to_work_on(db, id, :hand_back)
  seen.check_unchanged(defects.card(id, defect))
  defect.claimed = none
  db.defects.put(id, defect)
}

pub fn release_claims(edit saved: Defects, mechanic_id: Str) {
  claim every id: Text { saved.row(id)?.claimed?.by_id != mechanic_id }

  ids = saved.all().keys()
  for at, id in ids {
    invariant every i in 0..at { saved.row(ids[i])?.claimed?.by_id != mechanic_id }
    invariant every defect_id: Text {
      saved.row(defect_id) == (old saved).row(defect_id)
        or ((old saved).row(defect_id) is some(was)
          and saved.row(defect_id) == Defect { ..was, claimed: none })
    }

    var defect = saved.get(id) else continue
    if defect.claimed?.by_id != mechanic_id { continue }
    defect.claimed = none
    saved.put(id, defect)
  }
}
