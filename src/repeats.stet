// Folding two reports of the same fault into one defect.
import calls { Seen }
import server/backend { Tx, User }
import ./access
import ./defects
import ./defects { DefectCard }
import ./jobs
import ./state { Defect, Defects, State }

export mutation mark(
  _user: User,
  edit db: State,
  edit tx: Tx,
  seen: Seen<DefectCard>,
  seen_kept: Seen<DefectCard>,
) {
  (id, kept_id) = (seen.value.defect_id, seen_kept.value.defect_id)
  var (repeat, kept) = access.writer(tx).defects_to_fold(db, id, kept_id)
  if id == kept_id { fail calls.invalid("A defect can't be a repeat of itself.") }
  if repeat.report.trailer_id != kept.report.trailer_id {
    fail calls.invalid("Those defects are on different trailers.")
  }

  jobs.check_is_unclaimed(db, repeat.claimed, repeat.report.fault)
  seen.check_unchanged(defects.card(db, id, repeat))
  seen_kept.check_unchanged(defects.card(db, kept_id, kept))
  move_repeats(edit db.defects, id, kept_id)

  // Otherwise the trailer would be back on the road with no repair, and no manager's reason.
  if repeat.severity is :unsafe and kept.severity is :safe {
    kept.severity = :unsafe
    kept.add_step(edit tx, :raised)
    db.defects.put(kept_id, kept)
  }

  repeat.kept_id = kept_id
  repeat.add_step(edit tx, :marked_as_repeat(kept_id))
  db.defects.put(id, repeat)
}

fn move_repeats(edit saved: Defects, from_id: Str, to_id: Str) {
  for (id, repeat) in saved.all_with_key(it => it.kept, from_id).to_list() {
    saved.put(id, Defect { ..repeat, kept_id: to_id })
  }
}
