// What the saved rows mean, by the rules in SPEC.md and NOTES.md. These definitions never run, so
// they read whole tables and use no index. The server's figures are proved equal to them, and they
// call none of its code, so that one slip can't change both.
import ./state { Job, Service, State }

// ## When a job was last done

pub spec fn stands_for(service: Service, job_id: Str) -> Bool {
  service.job_id == job_id and service.struck_out is none
}

// The latest time that one of these sign-offs gives for the job, whenever it was entered.
spec fn latest_time(services: [(Text, Service)], job_id: Str) -> Moment? {
  claim every (_, service) in services {
    if stands_for(service, job_id) { result is some(latest) and service.done_at <= latest }
  }

  claim if result is some(latest) {
    any (_, service) in services { stands_for(service, job_id) and service.done_at == latest }
  }

  (_, service) = services.last() else return none
  others = latest_time(services[..services.size - 1], job_id)
  if not stands_for(service, job_id) { return others }
  if others is some(later) and later > service.done_at { later } else { service.done_at }
}

// A job counts from its latest sign-off, unless the manager has given a later time. This returns
// that time, and the distance since then that isn't in the log.
pub spec fn count_from(db: State, job_id: Str, job: Job) -> (Moment, Int) {
  match latest_time(db.services.entries(), job_id) {
    some(done_at) if done_at >= job.schedule.last_done => (done_at, 0)
    else => (job.schedule.last_done, job.schedule.unlogged_km)
  }
}
