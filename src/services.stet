// The record of jobs and repairs that have been signed off.
import server/backend { Tx, User }
import ../share/sign_off { SignOffKind }
import ./access
import ./access { Actor }
import ./account
import ./account { Signature }
import ./journeys
import ./journeys { TrailerTag }
import ./state { Defect, Service, State }

pub data ShownSignOff {
  key id: Text,
  kind: SignOffKind,
  trailer: TrailerTag,
  title: Text,  // This is the job's title, or the defect's words.
  done_at: Moment,
  note: Text,
  mechanic: Text,
  struck_out: Signature?,
  may_strike_out: Bool,
}

pub fn show_service(db: State, actor: Actor, id: Str, service: Service) -> ShownSignOff {
  ShownSignOff {
    id,
    kind: :service,
    trailer: journeys.tag(db, service.trailer_id),
    title: service.title,
    done_at: service.done_at,
    note: service.note,
    mechanic: account.name_of(db, service.signed.by_id),
    struck_out: service.struck_out.map(stamp => account.signature(db, stamp)),
    may_strike_out: service.struck_out is none and actor.may_strike_out(service.signed),
  }
}

// Returns none if the step that's at `index` isn't a repair.
pub fn show_repair(
  db: State,
  actor: Actor,
  defect_id: Str,
  defect: Defect,
  index: Int,
) -> ShownSignOff? {
  step = defect.steps[index]
  :repaired(note) = step.act else return none

  // A repair closes its defect, so the rules let no step follow it but its own striking out.
  struck_out = defect.steps.get(index + 1).map(striking => account.signature(db, striking.stamp))
  ShownSignOff {
    id: step.id,
    kind: :repair(defect_id),
    trailer: journeys.tag(db, defect.report.trailer_id),
    title: defect.report.fault,
    done_at: step.stamp.at,
    note,
    mechanic: account.name_of(db, step.stamp.by_id),
    struck_out,
    may_strike_out: struck_out is none and actor.may_strike_out(step.stamp),
  }
}

const recent_count = 8

// The sign-offs that were entered last, newest first.
export query recent(user: User, db: State) -> List<ShownSignOff> {
  actor = access.reader(user)
  newest = db.services.all().reversed().limit(recent_count)
  var found = newest.map(row => show_service(db, actor, row.key(), row.value()))
  for (id, defect) in db.defects
      .all_by(it => it.last_repair)
      .reversed()
      .limit(recent_count)
      .to_list() {
    for index in 0..defect.steps.size {
      found.push(show_repair(db, actor, id, defect, index) else continue)
    }
  }

  found.sort_by(shown => shown.id[..])
  found.reverse()
  found.truncate(recent_count)
  found
}

// For a job that was signed off by mistake. A sign-off is never edited, so its id is enough to say
// what the person saw.
export mutation strike_out(_user: User, edit db: State, edit tx: Tx, id: Text) {
  var service = access.writer(tx).service_to_strike_out(db, id)
  if service.struck_out is not none { return }
  service.struck_out = state.stamp(tx)
  db.services.put(id, service)
}
