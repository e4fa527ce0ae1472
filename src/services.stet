// The record of jobs and repairs that have been signed off.
import server/backend { Tx, User }
import ./access
import ./access { Actor }
import ./account
import ./account { Signature }
import ./journeys
import ./journeys { TrailerTag }
import ./state { Defect, Service, State }

pub data ShownService {
  key id: Text,
  defect_id: Text? = none,  // This is there if it's a repair.
  trailer: TrailerTag,
  title: Text,
  done_at: Moment,
  note: Text,
  mechanic: Text,
  struck_out: Signature?,
  may_strike_out: Bool,
}

pub fn show(db: State, actor: Actor, id: Str, service: Service) -> ShownService {
  ShownService {
    id,
    trailer: journeys.tag(db, service.trailer_id),
    title: service.title,
    done_at: service.done_at,
    note: service.note,
    mechanic: account.name_of(db, service.signed.by_id),
    struck_out: service.struck_out.map(stamp => account.signature(db, stamp)),
    may_strike_out: service.struck_out is none and actor.may_strike_out(service.signed),
  }
}

// Returns none if the step that's at `index` isn't a repair.
pub fn show_repair(
  db: State,
  actor: Actor,
  defect_id: Str,
  defect: Defect,
  index: Int,
) -> ShownService? {
  step = defect.steps[index]
  :repaired(note) = step.act else return none
  struck_out = defect.steps.get(index + 1).map(next => account.signature(db, next.stamp))
  ShownService {
    id: step.id,
    defect_id,
    trailer: journeys.tag(db, defect.report.trailer_id),
    title: defect.report.fault,
    done_at: step.stamp.at,
    note,
    mechanic: account.name_of(db, step.stamp.by_id),
    struck_out,
    may_strike_out: struck_out is none and actor.may_strike_out(step.stamp),
  }
}

const recent_count = 8

// The sign-offs that were entered last, newest first.
export query recent(user: User, db: State) -> List<ShownService> {
  actor = access.reader(user)
  newest = db.services.all().reversed().limit(recent_count)
  var found = newest.map(row => show(db, actor, row.key(), row.value()))
  for (id, defect) in db.defects
      .all_by(it => it.last_repair)
      .reversed()
      .limit(recent_count)
      .to_list() {
    for index in 0..defect.steps.size {
      found.push(show_repair(db, actor, id, defect, index) else continue)
    }
  }

  found.sort_by(shown => shown.id[..])
  found.reverse()
  found.truncate(recent_count)
  found
}

// For a job that was signed off by mistake. A sign-off is never edited, so its id is enough to say
// what the person saw.
export mutation strike_out(_user: User, edit db: State, edit tx: Tx, id: Text) {
  var service = access.writer(tx).service_to_strike_out(db, id)
  if service.struck_out is not none { return }
  service.struck_out = state.stamp(tx)
  db.services.put(id, service)
}
