// Works out where each of a trailer's jobs stands.
import ../share/schedule { Wear }
import ./distance
import ./distance { Leg }
import ./logbook
import ./reckoning
import ./reckoning { stands_for }
import ./state { Job, Service, State }

pub data JobStatus { id: Text, job: Job, start: Start, wear: Wear }

// What a job's distance is counted from.
pub data Start { at: Moment, unlogged_km: Int = 0, service_id: Text? = none }

pub spec fn is_right_status(status: JobStatus, db: State) -> Bool {
  identical(db.jobs.row(status.id), some(status.job))
    and reckoning.are_figures_of(db, status.id, status.start.at, status.wear)
}

// The most pressing job comes first.
pub fn jobs_of(db: State, trailer_id: Str) -> List<JobStatus> {
  claim every status in result {
    is_right_status(status, db) and status.job.trailer_id == trailer_id
  }

  claim every id: Text {
    if db.jobs.row(id)?.trailer_id == trailer_id {
      any status in result { status.id == id }
    }
  }

  claim every i in 0..result.size {
    every j in 0..i {
      result[j].wear.every_km - result[j].wear.run_km
        <= result[i].wear.every_km - result[i].wear.run_km
    }
  }

  jobs = db.jobs.all_with_key(it => it.trailer, trailer_id).to_list()
  starts = jobs.map(((id, job)) => start_of(db, id, job))
  earliest = starts.map(start => start.at).min() else return []
  legs = logbook.legs_since(db, trailer_id, earliest)

  var statuses = List<JobStatus>()
  for i, start in starts {
    invariant statuses.size == i and every k in 0..i { statuses[k].id == jobs[k].0 }
    invariant every status in statuses {
      is_right_status(status, db) and status.job.trailer_id == trailer_id
    }

    (id, job) = jobs[i]
    proof older_legs_add_nothing(db, trailer_id, legs, earliest, start.at)
    run_km = start.unlogged_km + distance.km_since(legs, start.at)
    prove run_km == reckoning.km_run(db, id, job)
    statuses.push(JobStatus {
      id,
      job,
      start,
      wear: Wear { every_km: job.schedule.every_km, run_km },
    })
  }

  statuses.sorted_by(status => status.wear.km_left())
}

proof fn older_legs_add_nothing(
  db: State,
  trailer_id: Str,
  legs: [Leg],
  earliest: Moment,
  moment: Moment,
) {
  require earliest <= moment
  require is_permutation(
    legs,
    reckoning.legs(db.trips.entries(), trailer_id).filter(leg => leg.arrival > earliest),
  )
  claim legs.sum(leg => if leg.arrival > moment { leg.km } else { 0 })
    == reckoning.km_logged_after(db.trips.entries(), trailer_id, moment)
}

// That's the latest sign-off, unless the manager has given a later time.
pub fn start_of(db: State, job_id: Str, job: Job) -> Start {
  claim (result.at, result.unlogged_km) == reckoning.count_from(db, job_id, job)
  claim (result.service_id is not none) == reckoning.counts_from_sign_off(db, job_id, job)

  // No sign-off that stands is passed over.
  claim every id: Text {
    if db.services.row(id) is some(service) and stands_for(service, job_id) {
      service.done_at <= result.at
    }
  }

  if latest_sign_off(db, job_id) is some((service_id, service))
      and service.done_at >= job.schedule.last_done {
    return Start { at: service.done_at, service_id }
  }

  Start { at: job.schedule.last_done, unlogged_km: job.schedule.unlogged_km }
}

fn latest_sign_off(db: State, job_id: Str) -> (Text, Service)? {
  claim if result is some((id, latest)) {
    db.services.row(id) == latest and stands_for(latest, job_id)
  }

  claim every id: Text {
    if db.services.row(id) is some(other) and stands_for(other, job_id) {
      result is some((_, latest)) and other.done_at <= latest.done_at
    }
  }

  db.services.all_by(it => it.job).under(job_id).reversed().limit(1).to_list().first()
}
