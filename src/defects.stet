// Reporting a defect, judging it, and finding those that are open.
import calls { Seen }
import server/backend { Tx, User }
import ../share/defect { Fault, Reason, Severity }
import ./access
import ./access { Actor, Judgment, WorkAction }
import ./account
import ./account { Signature }
import ./journeys
import ./journeys { TrailerTag }
import ./reckoning { is_open_on }
import ./state { Act, Defect, Report, State }
import ./work

// The trailer's open defects and their ids, oldest first.
pub fn open_on(db: State, trailer_id: Str) -> List<(Text, Defect)> {
  claim every (id, defect) in result {
    identical(db.defects.row(id), some(defect)) and is_open_on(defect, trailer_id)
  }

  claim every id: Text {
    if db.defects.row(id) is some(defect) and is_open_on(defect, trailer_id) {
      any found in result { found.0 == id }
    }
  }

  db.defects.all_with_key(it => it.open, trailer_id).to_list()
}

pub fn is_off_the_road(db: State, trailer_id: Str) -> Bool {
  claim result == reckoning.is_off_the_road(db, trailer_id)

  unsafe_fault(db, trailer_id) is not none
}

// The oldest of the faults that keep the trailer off the road.
pub fn unsafe_fault(db: State, trailer_id: Str) -> Text? {
  claim (result is not none) == reckoning.is_off_the_road(db, trailer_id)

  (_, defect) = try open_on(db, trailer_id).first_where(((_, it)) => it.severity is :unsafe)
  defect.report.fault
}

// What someone was looking at when they acted on a defect. Counting its steps catches one that has
// been raised and then lowered again.
pub data DefectCard { defect_id: Text, step_count: Int, mechanic_id: Text?, repeat_count: Int = 0 }

pub fn card(db: State, id: Str, defect: Defect) -> DefectCard {
  DefectCard {
    defect_id: id,
    step_count: defect.steps.size,
    mechanic_id: defect.claimed?.by_id,
    repeat_count: db.defects.count_by(it => it.kept, id),
  }
}

// Nothing changes a repeat's severity, so it's as it was when it was marked.
pub data ShownRepeat { key id: Text, fault: Text, severity: Severity, reported: Signature }

// Oldest report first, which is how their ids sort.
pub fn repeats_of(db: State, kept_id: Str) -> List<ShownRepeat> {
  claim are_repeats_of(result, db, kept_id)

  db.defects.all_with_key(it => it.kept, kept_id).to_list().map(((id, repeat)) => ShownRepeat {
    id,
    fault: repeat.report.fault,
    severity: repeat.severity,
    reported: account.signature(db, repeat.report.stamp),
  })
}

// They're just the repeats that are under that defect, each as it was when it was marked.
pub spec fn are_repeats_of(shown: [ShownRepeat], db: State, kept_id: Str) -> Bool {
  opaque
  (every it in shown {
    db.defects.row(it.id) is some(repeat)
      and repeat.kept_id == kept_id
      and it.fault == repeat.report.fault
      and it.severity == repeat.severity
      and it.reported.at == repeat.report.stamp.at
      and if db.names.row(repeat.report.stamp.by_id) is some(name) { it.reported.name == name }
  })
    and every id: Text {
      if db.defects.row(id)?.kept_id == kept_id {
        any it in shown { it.id == id }
      }
    }
}

pub data ShownDefect {
  key id: Text,
  card: DefectCard,
  trailer: TrailerTag,
  fault: Text,
  severity: Severity,
  reported: Signature,
  repeats: List<ShownRepeat>,
  claimed: Signature?,
  judgments: List<Judgment>,
  may_mark_as_repeat: Bool,  // The page offers this only if there's another defect to keep.
  actions: List<WorkAction>,
}

pub fn show(db: State, actor: Actor, id: Str, defect: Defect) -> ShownDefect {
  claim result.id == id and result.trailer.id == defect.report.trailer_id
  claim result.fault == defect.report.fault and result.severity == defect.severity
  claim are_repeats_of(result.repeats, db, id)

  ShownDefect {
    id,
    card: card(db, id, defect),
    trailer: journeys.tag(db, defect.report.trailer_id),
    fault: defect.report.fault,
    severity: defect.severity,
    reported: account.signature(db, defect.report.stamp),
    repeats: repeats_of(db, id),
    claimed: defect.claimed.map(stamp => account.signature(db, stamp)),
    judgments: Judgment.all.filter(judgment => actor.may_judge(defect, judgment)),
    may_mark_as_repeat: actor.may_mark_as_repeat(defect),
    actions: work.actions(db, actor, defect.report.trailer_id, defect.claimed),
  }
}

// Those that are open, oldest first.
export query of_trailer(user: User, db: State, trailer_id: Text) -> List<ShownDefect> {
  claim succeeds and every shown in result {
    db.defects.row(shown.id) is some(defect)
      and is_open_on(defect, trailer_id)
      and shown.fault == defect.report.fault
      and shown.severity == defect.severity
      and are_repeats_of(shown.repeats, db, shown.id)
  }

  claim succeeds and every id: Text {
    if db.defects.row(id) is some(defect) and is_open_on(defect, trailer_id) {
      any shown in result { shown.id == id }
    }
  }

  open_on(db, trailer_id).map(((id, defect)) => show(db, access.reader(user), id, defect))
}

export mutation report(
  _user: User,
  edit db: State,
  edit tx: Tx,
  trailer_id: Text,
  fault: Fault,
  severity: Severity,
) -> Text {
  // Nobody's report on a trailer that's in service is turned away.
  claim succeeds == ((old db).trailers.row(trailer_id) is some(it) and it.retired_at is none)
  claim if succeeds {
    db.defects.row(result) is some(defect)
      and is_open_on(defect, trailer_id)
      and defect.report.fault == fault
      and defect.severity == severity
  }

  trailer = access.trailer(db, trailer_id)
  if trailer.retired_at is not none {
    fail calls.invalid("{trailer.details.number} has been retired.")
  }

  id = tx.new_id()
  db.defects.insert(id, Defect {
    report: Report { trailer_id, fault, severity, stamp: state.stamp(tx) },
    severity,
  })

  id
}

// This takes no Seen, since nothing that has happened to an open defect should hold up a warning.
// If it has been marked as a repeat meanwhile, the warning goes to the defect that it's now under.
export mutation raise(_user: User, edit db: State, edit tx: Tx, id: Text) {
  claim if (old db).defects.row(id) is some(was) and is_open_on(was, was.report.trailer_id) {
    succeeds and reckoning.is_off_the_road(db, was.report.trailer_id)
  }

  // A warning is only turned away once the report that it's about has been answered.
  spec standing_id = (old db).defects.row(id)?.kept_id else id
  claim succeeds
    == ((old db).defects.row(standing_id) is some(was) and is_open_on(was, was.report.trailer_id))
  claim if succeeds { is_raised(standing_id, old tx.user_id, old db, db) }

  // Whatever has become of the report, a raising that's accepted leaves its trailer off the road.
  claim if succeeds and reckoning.every_repeat_has_its_kept_defect(old db) {
    (old db).defects.row(id) is some(was) and reckoning.is_off_the_road(db, was.report.trailer_id)
  }

  kept_id = db.defects.get(id)?.kept_id else id
  var defect = access.writer(tx).defect_to_judge(db, kept_id, :raise)
  if defect.severity is :unsafe { return }
  defect.severity = :unsafe
  defect.add_step(edit tx, :raised)
  db.defects.put(kept_id, defect)
}

// Only that defect has changed. It's raised in that person's name, unless it was unsafe already.
spec fn is_raised(id: Text, by_id: Text, before: State, after: State) -> Bool {
  after.defects.differs_only_at(before.defects, id)
    and before.defects.row(id) is some(was)
    and after.defects.row(id) is some(defect)
    and if was.severity == :unsafe {
      defect == was
    } else {
      defect.steps.last() is some(step) and step.act == :raised and step.stamp.by_id == by_id
    }
}

export mutation lower(
  _user: User,
  edit db: State,
  edit tx: Tx,
  seen: Seen<DefectCard>,
  reason: Reason,
) {
  claim if succeeds {
    is_as_seen(seen.value, old db) and ends_with(:lowered(reason), seen.value, db)
  }

  id = seen.value.defect_id
  var defect = access.writer(tx).defect_to_judge(db, id, :lower)
  seen.check_unchanged(card(db, id, defect))
  if defect.severity is :safe { fail calls.invalid("That defect is already safe to run.") }
  defect.severity = :safe
  defect.add_step(edit tx, :lowered(reason))
  db.defects.put(id, defect)
}

export mutation dismiss(
  _user: User,
  edit db: State,
  edit tx: Tx,
  seen: Seen<DefectCard>,
  reason: Reason,
) {
  claim if succeeds {
    is_as_seen(seen.value, old db) and ends_with(:dismissed(reason), seen.value, db)
  }

  id = seen.value.defect_id
  var defect = access.writer(tx).defect_to_judge(db, id, :dismiss)
  work.check_is_unclaimed(db, defect.claimed, defect.report.fault)
  seen.check_unchanged(card(db, id, defect))
  defect.add_step(edit tx, :dismissed(reason))
  db.defects.put(id, defect)
}

pub spec fn is_as_seen(seen: DefectCard, db: State) -> Bool {
  db.defects.row(seen.defect_id) is some(defect)
    and defect.steps.size == seen.step_count
    and defect.claimed?.by_id == seen.mechanic_id
    and db.defects.count_by(it => it.kept, seen.defect_id) == seen.repeat_count
}

pub spec fn ends_with(act: Act, seen: DefectCard, db: State) -> Bool {
  db.defects.row(seen.defect_id) is some(defect) and defect.steps.last()?.act == act
}
