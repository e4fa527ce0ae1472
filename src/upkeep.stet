// Works out where each of a trailer's jobs stands.
import ../share/schedule { Wear }
import ./distance
import ./logbook
import ./state { Job, State }

pub data JobStatus { id: Text, job: Job, start: Start, wear: Wear }

// What a job's distance is counted from.
pub data Start { at: Moment, unlogged_km: Int = 0, service_id: Text? = none }

// The most pressing job comes first.
pub fn jobs_of(db: State, trailer_id: Str) -> List<JobStatus> {
  jobs = db.jobs.all_with_key(it => it.trailer, trailer_id).to_list()
  starts = jobs.map(((id, job)) => start_of(db, id, job))
  earliest = starts.map(start => start.at).min() else return []
  trips = logbook.journeys_since(db, trailer_id, earliest)

  var statuses = List<JobStatus>()
  for i, start in starts {
    (id, job) = jobs[i]
    run_km = start.unlogged_km + distance.km_since(trips, trailer_id, start.at)
    statuses.push(JobStatus {
      id,
      job,
      start,
      wear: Wear { every_km: job.schedule.every_km, run_km },
    })
  }

  statuses.sorted_by(status => status.wear.km_left())
}

// That's the latest sign-off, unless the manager has given a later time.
pub fn start_of(db: State, job_id: Str, job: Job) -> Start {
  latest = db.services.all_by(it => it.job).under(job_id).reversed().limit(1).to_list()
  if latest.first() is some((service_id, service)) and service.done_at >= job.schedule.last_done {
    return Start { at: service.done_at, service_id }
  }

  Start { at: job.schedule.last_done, unlogged_km: job.schedule.unlogged_km }
}
