// What a planned trip would do to each trailer's jobs. Nothing here reads the store.
import ../share/defect { Severity }
import ../share/journey { Journey, TripKm }
import ../share/schedule { Wear }
import ../share/trailer_details { Kind }
import ./defects { ShownRepeat }
import ./distance
import ./journeys { TrailerTag }

// As much of a trip as a forecast needs. It may have no trailers yet.
pub data Proposal { km: TripKm, departure: Moment, arrival: Moment, trailer_ids: List<Text> }

pub fn proposal(plan: Journey) -> Proposal {
  claim result.km == plan.km and result.trailer_ids == plan.trailer_ids
  claim result.departure == plan.departure and result.arrival == plan.arrival

  Journey { km, departure, arrival, trailer_ids, .. } = plan
  Proposal { km, departure, arrival, trailer_ids }
}

pub data JobWear { id: Text, title: Text, wear: Wear, is_claimed: Bool }

pub data OpenDefect {
  key id: Text,
  fault: Text,
  severity: Severity,
  is_claimed: Bool,
  repeats: List<ShownRepeat> = [],  // These are only given for the trailers in the train.
}

pub data Candidate {
  trailer: TrailerTag,
  kind: Kind,
  is_retired: Bool,
  jobs: List<JobWear>,
  defects: List<OpenDefect> = [],
}

// `after_km` is how far into the trip the job falls due, or 0 if it's due before the trip leaves.
pub data FallingDue { key job_id: Text, title: Text, after_km: Int }

pub type Obstacle = retired | booked(route: Text) | in_workshop

pub data Outlook {
  trailer: TrailerTag,
  kind: Kind,
  obstacle: Obstacle?,
  is_off_the_road: Bool,  // This isn't an Obstacle, since it's shown as well as one.
  defects: List<OpenDefect>,
  planned_km: Int,  // This is the distance of its earlier planned trips.
  falling_due: List<FallingDue>,
  km_left_on_arrival: Int?,  // This is negative if a job is overdue, and none if it has no jobs.
}

pub data Forecast {
  km: TripKm,
  train: List<Outlook>,
  spares: List<Outlook>,
  ruled_out: List<Outlook>,
}

// `plans` are the other planned trips.
pub fn forecast(fleet: [Candidate], plans: [Journey], trip: Proposal) -> Forecast {
  claim result.train
    == fleet.filter(it => trip.trailer_ids.has(it.trailer.id)).map(it => outlook(it, plans, trip))
  claim result.spares
    == fleet.filter(it => would_do_as_spare(it, plans, trip)).map(it => outlook(it, plans, trip))
  claim follows_from(result, fleet, plans, trip)

  train = fleet.filter(it => trip.trailer_ids.has(it.trailer.id))
  spares = fleet.filter(it => would_do_as_spare(it, plans, trip))
  ruled_out = fleet.filter(it => not (it.is_retired or train.has(it) or spares.has(it)))
  Forecast {
    km: trip.km,
    train: train.map(it => outlook(it, plans, trip)),
    spares: spares.map(it => outlook(it, plans, trip)),
    ruled_out: ruled_out.map(it => outlook(it, plans, trip)),
  }
}

fn would_do_as_spare(candidate: Candidate, plans: [Journey], trip: Proposal) -> Bool {
  claim result == can_stand_in(candidate, plans, trip)

  // Whatever else is planned, a spare never needs more distance than one of its jobs has left.
  claim if result {
    every job in candidate.jobs { job.wear.run_km + trip.km < job.wear.every_km }
  }

  not trip.trailer_ids.has(candidate.trailer.id)
    and not is_off_the_road(candidate)
    and obstacle(candidate, plans, trip) is none
    and candidate.jobs.all(
      job => km_left_at(trip.departure, job, candidate.trailer.id, plans) > trip.km
    )
}

fn outlook(candidate: Candidate, plans: [Journey], trip: Proposal) -> Outlook {
  claim is_outlook_of(result, candidate, plans, trip)

  id = candidate.trailer.id
  kms_left = candidate.jobs.map(job => km_left_at(trip.departure, job, id, plans))
  ahead = candidate.jobs.map(job => FallingDue {
    job_id: job.id,
    title: job.title,
    after_km: max(0, km_left_at(trip.departure, job, id, plans)),
  })

  prove every i, job in candidate.jobs {
    kms_left[i] == trip.km + left_on_arrival(job, id, plans, trip)
      and ahead[i].job_id == job.id
      and ahead[i].after_km == max(0, kms_left[i])
  }

  Outlook {
    trailer: candidate.trailer,
    kind: candidate.kind,
    obstacle: obstacle(candidate, plans, trip),
    is_off_the_road: is_off_the_road(candidate),
    defects: candidate.defects,
    planned_km: km_planned_before(trip.departure, id, plans),
    falling_due: ahead.filter(due => due.after_km <= trip.km),
    km_left_on_arrival: kms_left.min().map(left => left - trip.km),
  }
}

fn is_off_the_road(candidate: Candidate) -> Bool {
  candidate.defects.any(defect => defect.severity is :unsafe)
}

fn obstacle(candidate: Candidate, plans: [Journey], trip: Proposal) -> Obstacle? {
  claim (result is none)
    == (not candidate.is_retired
      and is_unbooked(candidate.trailer.id, plans, trip)
      and (every defect in candidate.defects { not defect.is_claimed })
      and every job in candidate.jobs { not job.is_claimed })

  if candidate.is_retired { return :retired }
  for plan in plans {
    if plan.trailer_ids.has(candidate.trailer.id) and plan.overlaps(trip.departure, trip.arrival) {
      return :booked(plan.route())
    }
  }

  is_claimed = candidate.jobs.any(it => it.is_claimed) or candidate.defects.any(it => it.is_claimed)
  if is_claimed { :in_workshop } else { none }
}

fn km_planned_before(departure: Moment, trailer_id: Str, plans: [Journey]) -> Int {
  plans.sum(plan => if plan.departure < departure { distance.km_on(plan, trailer_id) } else { 0 })
}

// How far a job will be from due at `departure`, once the trips planned before then have been run.
pub fn km_left_at(departure: Moment, job: JobWear, trailer_id: Str, plans: [Journey]) -> Int {
  job.wear.km_left() - km_planned_before(departure, trailer_id, plans)
}

// ## What a forecast has to say, going by the facts that it was given

// Whether each trailer is in the right list, with the right figures.
pub spec fn follows_from(
  shown: Forecast,
  fleet: [Candidate],
  plans: [Journey],
  trip: Proposal,
) -> Bool {
  (every one in shown.train + shown.spares + shown.ruled_out {
    any it in fleet { is_outlook_of(one, it, plans, trip) }
  })
    and (every one in shown.train { trip.trailer_ids.has(one.trailer.id) })
    and (every one in shown.spares {
      any it in fleet {
        it.trailer.id == one.trailer.id and can_stand_in(it, plans, trip)
      }
    })
    and every it in fleet {
      (if trip.trailer_ids.has(it.trailer.id) {
        any one in shown.train { one.trailer.id == it.trailer.id }
      })
        and if can_stand_in(it, plans, trip) {
          any one in shown.spares { one.trailer.id == it.trailer.id }
        }
    }
}

pub spec fn can_stand_in(candidate: Candidate, plans: [Journey], trip: Proposal) -> Bool {
  opaque
  id = candidate.trailer.id
  not candidate.is_retired
    and not trip.trailer_ids.has(id)
    and is_unbooked(id, plans, trip)
    and (every defect in candidate.defects { defect.severity == :safe and not defect.is_claimed })
    and every job in candidate.jobs {
      not job.is_claimed and run_on_arrival(job, id, plans, trip) < job.wear.every_km
    }
}

// Whether each figure in `shown` is right for the candidate.
pub spec fn is_outlook_of(
  shown: Outlook,
  candidate: Candidate,
  plans: [Journey],
  trip: Proposal,
) -> Bool {
  opaque
  id = candidate.trailer.id
  shown.trailer.id == id
    and identical(shown.defects, candidate.defects)
    and shown.is_off_the_road == (any defect in candidate.defects { defect.severity == :unsafe })
    and shown.planned_km == km_before(trip, id, plans)
    and (every job in candidate.jobs {
      left = left_on_arrival(job, id, plans, trip)
      (shown.km_left_on_arrival is some(least) and least <= left)
        and if left <= 0 {
          any due in shown.falling_due { due.job_id == job.id }
        }
    })
    and (every due in shown.falling_due {
      any job in candidate.jobs {
        left = left_on_arrival(job, id, plans, trip)
        job.id == due.job_id and left <= 0 and due.after_km == max(0, trip.km + left)
      }
    })
    and if shown.km_left_on_arrival is some(least) {
      any job in candidate.jobs { least == left_on_arrival(job, id, plans, trip) }
    }
}

// These harms are worded without `is_outlook_of`, so that a slip in it would be caught here.
pub proof fn an_outlook_misleads_nobody(
  shown: Outlook,
  candidate: Candidate,
  plans: [Journey],
  trip: Proposal,
) {
  require is_outlook_of(shown, candidate, plans, trip)

  // Nobody sets off unwarned of a job that would fall due before they arrive.
  claim every job in candidate.jobs {
    if run_on_arrival(job, candidate.trailer.id, plans, trip) >= job.wear.every_km {
      any due in shown.falling_due { due.job_id == job.id }
    }
  }

  // Nor is there a warning about a job that would last.
  claim every due in shown.falling_due {
    any job in candidate.jobs {
      job.id == due.job_id
        and run_on_arrival(job, candidate.trailer.id, plans, trip) >= job.wear.every_km
    }
  }

  // A trailer that's said to make the distance has room for the planned trips that it's shown with.
  claim if shown.falling_due.is_empty() {
    every job in candidate.jobs {
      job.wear.run_km + shown.planned_km + trip.km < job.wear.every_km
    }
  }

  // Each warning is for a place on this trip's road.
  claim every due in shown.falling_due { 0 <= due.after_km <= trip.km }
}

pub spec fn left_on_arrival(
  job: JobWear,
  trailer_id: Str,
  plans: [Journey],
  trip: Proposal,
) -> Int {
  opaque
  job.wear.every_km - run_on_arrival(job, trailer_id, plans, trip)
}

// How far the trailer will have gone since the job was last done, when this trip arrives.
spec fn run_on_arrival(job: JobWear, trailer_id: Str, plans: [Journey], trip: Proposal) -> Int {
  job.wear.run_km + km_before(trip, trailer_id, plans) + trip.km
}

pub spec fn km_before(trip: Proposal, trailer_id: Str, plans: [Journey]) -> Int {
  plans.sum(plan => {
    if plan.trailer_ids.has(trailer_id) and plan.departure < trip.departure { plan.km } else { 0 }
  })
}

pub spec fn is_unbooked(trailer_id: Str, plans: [Journey], trip: Proposal) -> Bool {
  every plan in plans {
    not plan.trailer_ids.has(trailer_id)
      or plan.arrival <= trip.departure
      or trip.arrival <= plan.departure
  }
}
