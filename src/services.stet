// The record of jobs that have been signed off.
import server/backend { Tx, User }
import ./access
import ./access { Actor }
import ./account
import ./account { Signature }
import ./journeys
import ./journeys { TrailerTag }
import ./state { Service, State }

pub data ShownService {
  key id: Text,
  trailer: TrailerTag,
  title: Text,
  done_at: Moment,
  note: Text,
  mechanic: Text,
  struck_out: Signature?,
  may_strike_out: Bool,
}

pub fn show(db: State, actor: Actor, id: Str, service: Service) -> ShownService {
  ShownService {
    id,
    trailer: journeys.tag(db, service.trailer_id),
    title: service.title,
    done_at: service.done_at,
    note: service.note,
    mechanic: account.name_of(db, service.signed.by_id),
    struck_out: service.struck_out.map(stamp => account.signature(db, stamp)),
    may_strike_out: service.struck_out is none and actor.may_strike_out(service),
  }
}

const recent_count = 8

// The sign-offs that were entered last, newest first.
export query recent(user: User, db: State) -> List<ShownService> {
  newest = db.services.all().reversed().limit(recent_count)
  newest.map(row => show(db, access.reader(user), row.key(), row.value()))
}

// For a job that was signed off by mistake. A sign-off is never edited, so its id is enough to say
// what the person saw.
export mutation strike_out(_user: User, edit db: State, edit tx: Tx, id: Text) {
  var service = access.writer(tx).service_to_strike_out(db, id)
  if service.struck_out is not none { return }
  service.struck_out = state.stamp(tx)
  db.services.put(id, service)
}
