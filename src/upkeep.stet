// Works out where each of a trailer's jobs stands.
import ../share/schedule { Wear }
import ./distance
import ./logbook
import ./state { Job, State }

pub data JobStatus { id: Text, job: Job, start: Start, wear: Wear }

// What a job's distance is counted from.
pub data Start { at: Moment, unlogged_km: Int = 0 }

// The most pressing job comes first.
pub fn jobs_of(db: State, trailer_id: Str) -> List<JobStatus> {
  jobs = db.jobs.all_with_key(it => it.trailer, trailer_id).to_list()
  starts = jobs.map(((_, job)) => start_of(job))
  earliest = starts.map(start => start.at).min() else return []
  trips = logbook.journeys_since(db, trailer_id, earliest)

  var statuses = List<JobStatus>()
  for i, start in starts {
    (id, job) = jobs[i]
    run_km = start.unlogged_km + distance.km_since(trips, trailer_id, start.at)
    statuses.push(JobStatus {
      id,
      job,
      start,
      wear: Wear { every_km: job.schedule.every_km, run_km },
    })
  }

  statuses.sorted_by(status => status.wear.km_left())
}

pub fn start_of(job: Job) -> Start {
  Start { at: job.schedule.last_done, unlogged_km: job.schedule.unlogged_km }
}
