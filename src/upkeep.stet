// Works out where each of a trailer's jobs stands.
import ../share/schedule { Wear }
import ./distance
import ./logbook
import ./reckoning
import ./reckoning { stands_for }
import ./state { Job, Service, State }

pub data JobStatus { id: Text, job: Job, start: Start, wear: Wear }

// What a job's distance is counted from.
pub data Start { at: Moment, unlogged_km: Int = 0, service_id: Text? = none }

// The most pressing job comes first.
pub fn jobs_of(db: State, trailer_id: Str) -> List<JobStatus> {
  jobs = db.jobs.all_with_key(it => it.trailer, trailer_id).to_list()
  starts = jobs.map(((id, job)) => start_of(db, id, job))
  earliest = starts.map(start => start.at).min() else return []
  legs = logbook.legs_since(db, trailer_id, earliest)

  var statuses = List<JobStatus>()
  for i, start in starts {
    (id, job) = jobs[i]
    run_km = start.unlogged_km + distance.km_since(legs, start.at)
    statuses.push(JobStatus {
      id,
      job,
      start,
      wear: Wear { every_km: job.schedule.every_km, run_km },
    })
  }

  statuses.sorted_by(status => status.wear.km_left())
}

// That's the latest sign-off, unless the manager has given a later time.
pub fn start_of(db: State, job_id: Str, job: Job) -> Start {
  claim (result.at, result.unlogged_km) == reckoning.count_from(db, job_id, job)

  // No sign-off that stands is passed over.
  claim every id: Text {
    if db.services.row(id) is some(service) and stands_for(service, job_id) {
      service.done_at <= result.at
    }
  }

  if latest_sign_off(db, job_id) is some((service_id, service))
      and service.done_at >= job.schedule.last_done {
    return Start { at: service.done_at, service_id }
  }

  Start { at: job.schedule.last_done, unlogged_km: job.schedule.unlogged_km }
}

fn latest_sign_off(db: State, job_id: Str) -> (Text, Service)? {
  claim if result is some((id, latest)) {
    db.services.row(id) == latest and stands_for(latest, job_id)
  }

  claim every id: Text {
    if db.services.row(id) is some(other) and stands_for(other, job_id) {
      result is some((_, latest)) and other.done_at <= latest.done_at
    }
  }

  db.services.all_by(it => it.job).under(job_id).reversed().limit(1).to_list().first()
}
