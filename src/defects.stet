// Reporting a defect, and finding those that are open.
import calls
import server/backend { Tx, User }
import ../share/defect { Fault, Severity }
import ./access
import ./account
import ./account { Signature }
import ./journeys
import ./journeys { TrailerTag }
import ./reckoning { is_open_on }
import ./state { Defect, Report, State }

// The trailer's open defects and their ids, oldest first.
pub fn open_on(db: State, trailer_id: Str) -> List<(Text, Defect)> {
  claim every (id, defect) in result {
    identical(db.defects.row(id), some(defect)) and is_open_on(defect, trailer_id)
  }

  claim every id: Text {
    if db.defects.row(id) is some(defect) and is_open_on(defect, trailer_id) {
      any found in result { found.0 == id }
    }
  }

  db.defects.all_with_key(it => it.open, trailer_id).to_list()
}

pub fn is_off_the_road(db: State, trailer_id: Str) -> Bool {
  claim result == reckoning.is_off_the_road(db, trailer_id)

  unsafe_fault(db, trailer_id) is not none
}

// The oldest of the faults that keep the trailer off the road.
pub fn unsafe_fault(db: State, trailer_id: Str) -> Text? {
  claim (result is not none) == reckoning.is_off_the_road(db, trailer_id)

  (_, defect) = try open_on(db, trailer_id).first_where(((_, it)) => it.severity is :unsafe)
  defect.report.fault
}

pub data ShownDefect {
  key id: Text,
  trailer: TrailerTag,
  fault: Text,
  severity: Severity,
  reported: Signature,
}

pub fn show(db: State, id: Str, defect: Defect) -> ShownDefect {
  claim result.id == id and result.trailer.id == defect.report.trailer_id
  claim result.fault == defect.report.fault and result.severity == defect.severity

  ShownDefect {
    id,
    trailer: journeys.tag(db, defect.report.trailer_id),
    fault: defect.report.fault,
    severity: defect.severity,
    reported: account.signature(db, defect.report.stamp),
  }
}

// Those that are open, oldest first.
export query of_trailer(_user: User, db: State, trailer_id: Text) -> List<ShownDefect> {
  claim succeeds and every shown in result {
    db.defects.row(shown.id) is some(defect)
      and is_open_on(defect, trailer_id)
      and shown.fault == defect.report.fault
      and shown.severity == defect.severity
  }

  claim succeeds and every id: Text {
    if db.defects.row(id) is some(defect) and is_open_on(defect, trailer_id) {
      any shown in result { shown.id == id }
    }
  }

  open_on(db, trailer_id).map(((id, defect)) => show(db, id, defect))
}

export mutation report(
  _user: User,
  edit db: State,
  edit tx: Tx,
  trailer_id: Text,
  fault: Fault,
  severity: Severity,
) -> Text {
  // Nobody's report on a trailer that's in service is turned away.
  claim succeeds == ((old db).trailers.row(trailer_id) is some(it) and it.retired_at is none)
  claim if succeeds {
    db.defects.row(result) is some(defect)
      and is_open_on(defect, trailer_id)
      and defect.report.fault == fault
      and defect.severity == severity
  }

  trailer = access.trailer(db, trailer_id)
  if trailer.retired_at is not none {
    fail calls.invalid("{trailer.details.number} has been retired.")
  }

  id = tx.new_id()
  db.defects.insert(id, Defect {
    report: Report { trailer_id, fault, severity, stamp: state.stamp(tx) },
    severity,
  })

  id
}
