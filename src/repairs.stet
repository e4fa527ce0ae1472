// Claiming a defect, handing it back and signing off its repair, as workshop.stet does for a job.
import calls { Seen }
import server/backend { Tx, User }
import ../share/defect { RepairNote }
import ./access
import ./defects
import ./defects { DefectCard }
import ./state { State }
import ./work

export mutation claim_defect(_user: User, edit db: State, edit tx: Tx, seen: Seen<DefectCard>) {
  id = seen.value.defect_id
  var defect = access.writer(tx).defect_to_work_on(db, id, :claim_it)
  seen.check_unchanged(defects.card(db, id, defect))
  work.check_is_in_service(db, defect.report.trailer_id)
  defect.claimed = state.stamp(tx)
  db.defects.put(id, defect)
}

export mutation hand_back(_user: User, edit db: State, edit tx: Tx, seen: Seen<DefectCard>) {
  id = seen.value.defect_id
  var defect = access.writer(tx).defect_to_work_on(db, id, :hand_back)
  seen.check_unchanged(defects.card(db, id, defect))
  defect.claimed = none
  db.defects.put(id, defect)
}

export mutation sign_off(
  _user: User,
  edit db: State,
  edit tx: Tx,
  seen: Seen<DefectCard>,
  note: RepairNote,
) {
  claim if succeeds {
    defects.is_as_seen(seen.value, old db) and defects.ends_with(:repaired(note), seen.value, db)
  }

  id = seen.value.defect_id
  var defect = access.writer(tx).defect_to_work_on(db, id, :sign_off)
  seen.check_unchanged(defects.card(db, id, defect))
  defect.claimed = none
  defect.add_step(edit tx, :repaired(note))
  db.defects.put(id, defect)
}

// `id` is the repair's own, so that a screen that's behind can't strike out a later one.
export mutation strike_out(_user: User, edit db: State, edit tx: Tx, defect_id: Text, id: Text) {
  var (defect, repair) = access.writer(tx).repair_to_strike_out(db, defect_id, id)

  // Only its striking out can follow a repair, so that has been done already.
  if defect.steps.last() != repair { return }
  defect.add_step(edit tx, :struck_out)
  db.defects.put(defect_id, defect)
}
