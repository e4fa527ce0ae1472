// Marking a defect as a repeat of another, which then stands for both reports.
import calls { Seen }
import server/backend { Tx, User }
import ./access
import ./defects
import ./defects { DefectCard }
import ./reckoning { is_off_the_road, is_open_on }
import ./roles { Role }
import ./state { Defect, Defects, State }
import ./work

export mutation mark(
  _user: User,
  edit db: State,
  edit tx: Tx,
  seen: Seen<DefectCard>,
  seen_kept: Seen<DefectCard>,
) {
  claim succeeds
    == (old tx.role >= Role.mechanic.rank() and can_be_marked(seen.value, seen_kept.value, old db))
  claim if succeeds {
    is_marked(seen.value.defect_id, seen_kept.value.defect_id, old db, db)
  }

  // Whatever is marked, no trailer goes back on the road, and none is taken off it.
  claim every trailer_id: Text {
    is_off_the_road(db, trailer_id) == is_off_the_road(old db, trailer_id)
  }

  (id, kept_id) = (seen.value.defect_id, seen_kept.value.defect_id)
  var (repeat, kept) = access.writer(tx).defects_to_mark(db, id, kept_id)
  if id == kept_id { fail calls.invalid("A defect can't be a repeat of itself.") }
  if repeat.report.trailer_id != kept.report.trailer_id {
    fail calls.invalid("Those defects are on different trailers.")
  }

  work.check_is_unclaimed(db, repeat.claimed, repeat.report.fault)
  seen.check_unchanged(defects.card(db, id, repeat))
  seen_kept.check_unchanged(defects.card(db, kept_id, kept))
  move_repeats(edit db.defects, id, kept_id)

  // Otherwise the trailer would be back on the road with no repair, and no manager's reason.
  if repeat.severity is :unsafe and kept.severity is :safe {
    kept.severity = :unsafe
    kept.add_step(edit tx, :raised)
    db.defects.put(kept_id, kept)
  }

  repeat.add_step(edit tx, :marked_as_repeat(kept_id))
  repeat.kept_id = kept_id
  db.defects.put(id, repeat)
}

fn move_repeats(edit saved: Defects, from_id: Str, to_id: Str) {
  claim every id: Text { saved.row(id) == moved((old saved).row(id), from_id, to_id) }

  repeats = saved.all_with_key(it => it.kept, from_id).to_list()
  for at, (id, repeat) in repeats {
    invariant every i in 0..at {
      saved.row(repeats[i].0) == moved((old saved).row(repeats[i].0), from_id, to_id)
    }

    invariant every it: Text {
      if (old saved).row(it)?.kept_id != from_id { saved.row(it) == (old saved).row(it) }
    }

    saved.put(id, Defect { ..repeat, kept_id: to_id })
  }
}

spec fn moved(row: Defect?, from_id: Str, to_id: Str) -> Defect? {
  if row is some(repeat) and repeat.kept_id == from_id {
    Defect { ..repeat, kept_id: to_id }
  } else {
    row
  }
}

spec fn can_be_marked(seen: DefectCard, seen_kept: DefectCard, db: State) -> Bool {
  seen.defect_id != seen_kept.defect_id
    and db.defects.row(seen.defect_id) is some(repeat)
    and db.defects.row(seen_kept.defect_id) is some(kept)
    and is_open_on(repeat, kept.report.trailer_id)
    and is_open_on(kept, kept.report.trailer_id)
    and repeat.claimed is none
    and defects.is_as_seen(seen, db)
    and defects.is_as_seen(seen_kept, db)
}

// The repeat and its own repeats are under the kept defect, which is still with its mechanic.
spec fn is_marked(id: Text, kept_id: Text, before: State, after: State) -> Bool {
  after.defects.row(kept_id)?.claimed == before.defects.row(kept_id)?.claimed
    and every other_id: Text {
      was_under = before.defects.row(other_id)?.kept_id
      after.defects.row(other_id)?.kept_id
        == if other_id == id or was_under == id { some(kept_id) } else { was_under }
    }
}
