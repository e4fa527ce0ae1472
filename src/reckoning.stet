// What the saved rows mean, by the rules in SPEC.md and NOTES.md. These definitions never run, so
// they read whole tables and use no index. The server's figures are proved equal to them, and they
// call none of its code, so that one slip can't change both.
import ../share/journey { Journey }
import ../share/schedule { Wear }
import ./distance { Leg }
import ./state { Defect, Job, Service, State, Trip }

// ## Distance

pub spec fn has_pulled(trip: Trip, trailer_id: Str) -> Bool {
  trip.struck_out is none and trip.journey.trailer_ids.has(trailer_id)
}

pub spec fn leg_of(trip: Trip) -> Leg {
  Leg { km: trip.journey.km, departure: trip.journey.departure, arrival: trip.journey.arrival }
}

pub spec fn legs(log: [(Text, Trip)], trailer_id: Str) -> [Leg] {
  log.filter(((_, trip)) => has_pulled(trip, trailer_id)).map(((_, trip)) => leg_of(trip))
}

pub spec fn km_logged(log: [(Text, Trip)], trailer_id: Str) -> Int {
  legs(log, trailer_id).sum(leg => leg.km)
}

pub spec fn km_logged_after(log: [(Text, Trip)], trailer_id: Str, moment: Moment) -> Int {
  legs(log, trailer_id).sum(leg => if moment < leg.arrival { leg.km } else { 0 })
}

// Wherever a trip is in the log, it adds its distance once to each of its trailers, and nothing to
// any other. One that's struck out adds nothing.
pub proof fn a_trip_counts_once(log: [(Text, Trip)], at: Size, id: Text) {
  require at < log.size

  spec trip = log[at].1
  spec added = km_logged(log, id) - km_logged(log[..at] + log[at + 1..], id)
  claim added
    == if trip.struck_out is none and trip.journey.trailer_ids.has(id) {
      trip.journey.km
    } else {
      0
    }
}

// Only a trip's own times say which side of a service it's on, and not its place in the log, or
// when it was entered.
pub proof fn a_trip_counts_by_when_it_happened(
  log: [(Text, Trip)],
  at: Size,
  id: Text,
  service: Moment,
) {
  require at < log.size

  spec trip = log[at].1
  spec added =
    km_logged_after(log, id, service) - km_logged_after(log[..at] + log[at + 1..], id, service)
  claim if trip.journey.arrival <= service or not has_pulled(trip, id) { added == 0 }

  // No distance that might have been run since the service is left out.
  claim if service < trip.journey.arrival and has_pulled(trip, id) { added == trip.journey.km }
}

// How far the trailer has gone in all.
pub spec fn odometer(db: State, trailer_id: Str) -> Int {
  (db.trailers.row(trailer_id)?.details.starting_km else 0)
    + km_logged(db.trips.entries(), trailer_id)
}

// ## Jobs

pub spec fn stands_for(service: Service, job_id: Str) -> Bool {
  service.job_id == job_id and service.struck_out is none
}

// The latest time that one of these sign-offs gives for the job, whenever it was entered.
spec fn latest_time(services: [(Text, Service)], job_id: Str) -> Moment? {
  claim every (_, service) in services {
    if stands_for(service, job_id) { result is some(latest) and service.done_at <= latest }
  }

  claim if result is some(latest) {
    any (_, service) in services { stands_for(service, job_id) and service.done_at == latest }
  }

  (_, service) = services.last() else return none
  others = latest_time(services[..services.size - 1], job_id)
  if not stands_for(service, job_id) { return others }
  if others is some(later) and later > service.done_at { later } else { service.done_at }
}

// A job counts from its latest sign-off, unless the manager has given a later time. This returns
// that time, and the distance since then that isn't in the log.
pub spec fn count_from(db: State, job_id: Str, job: Job) -> (Moment, Int) {
  match latest_time(db.services.entries(), job_id) {
    some(done_at) if done_at >= job.schedule.last_done => (done_at, 0)
    else => (job.schedule.last_done, job.schedule.unlogged_km)
  }
}

pub spec fn counts_from_sign_off(db: State, job_id: Str, job: Job) -> Bool {
  latest_time(db.services.entries(), job_id) is some(done_at) and done_at >= job.schedule.last_done
}

// How far the trailer has gone since the job was last done.
pub spec fn km_run(db: State, job_id: Str, job: Job) -> Int {
  opaque
  (last_done, unlogged_km) = count_from(db, job_id, job)
  unlogged_km + km_logged_after(db.trips.entries(), job.trailer_id, last_done)
}

pub spec fn km_left(db: State, job_id: Str, job: Job) -> Int {
  job.schedule.every_km - km_run(db, job_id, job)
}

// Whether these are the right figures for the saved job with that id.
pub spec fn are_figures_of(db: State, job_id: Str, last_done: Moment, wear: Wear) -> Bool {
  db.jobs.row(job_id) is some(job)
    and last_done == count_from(db, job_id, job).0
    and wear.every_km == job.schedule.every_km
    and wear.run_km == km_run(db, job_id, job)
}

// Whether the job is claimed, and its trailer has left on a logged trip at that time or since.
pub spec fn has_left_since_claim(db: State, job: Job) -> Bool {
  opaque
  job.claimed is some(stamp) and any (_, trip) in db.trips.entries() {
    has_pulled(trip, job.trailer_id) and trip.journey.departure >= stamp.at
  }
}

// ## Defects

pub spec fn is_open_on(defect: Defect, trailer_id: Str) -> Bool {
  defect.report.trailer_id == trailer_id
    and if defect.steps.last() is some(step) { step.act is :raised | :lowered(_) | :struck_out }
}

pub spec fn is_repeat(defect: Defect) -> Bool {
  defect.steps.last()?.act is some(:marked_as_repeat(_))
}

pub spec fn keeps_off_the_road(defect: Defect, trailer_id: Str) -> Bool {
  is_open_on(defect, trailer_id) and defect.severity == :unsafe
}

pub spec fn is_off_the_road(db: State, trailer_id: Str) -> Bool {
  opaque
  any id: Text {
    db.defects.row(id) is some(defect) and keeps_off_the_road(defect, trailer_id)
  }
}

pub spec fn is_under_repair(db: State, trailer_id: Str) -> Bool {
  opaque
  any id: Text {
    db.defects.row(id) is some(defect)
      and defect.report.trailer_id == trailer_id
      and defect.claimed is not none
  }
}

// ## Forecasts

// `plan_id` is the plan that a forecast is for, or that it would replace.
pub spec fn other_plans(db: State, plan_id: Str?) -> [Journey] {
  db.plans.entries().filter(((id, _)) => plan_id != id).map(((_, plan)) => plan.journey)
}

// The distance of the trailer's other plans that leave before `departure`. A plan may be running
// late, so until it's logged, all of it is still to come, whatever has been serviced since.
pub spec fn km_planned(db: State, trailer_id: Str, plan_id: Str?, departure: Moment) -> Int {
  other_plans(db, plan_id).sum(plan => {
    if plan.trailer_ids.has(trailer_id) and plan.departure < departure { plan.km } else { 0 }
  })
}

// Whether the plan `id` is part of `km_planned` for one of these trailers.
pub spec fn is_counted(
  db: State,
  id: Text,
  plan_id: Str?,
  departure: Moment,
  trailer_ids: [Text],
) -> Bool {
  plan_id != id
    and db.plans.row(id) is some(plan)
    and plan.journey.departure < departure
    and any it in plan.journey.trailer_ids { trailer_ids.has(it) }
}

// How far the job will be from due at `departure`.
pub spec fn km_left_on_leaving(
  db: State,
  job_id: Str,
  job: Job,
  plan_id: Str?,
  departure: Moment,
) -> Int {
  opaque
  km_left(db, job_id, job) - km_planned(db, job.trailer_id, plan_id, departure)
}

pub spec fn falls_due_on(db: State, job_id: Text, plan_id: Text) -> Bool {
  db.jobs.row(job_id) is some(job)
    and db.plans.row(plan_id) is some(plan)
    and plan.journey.trailer_ids.has(job.trailer_id)
    and km_left_on_leaving(db, job_id, job, plan_id, plan.journey.departure) <= plan.journey.km
}

// ## Sharing trailers

// Whether no trailer is on both at once.
pub spec fn are_apart(one: Journey, other: Journey) -> Bool {
  opaque
  one.arrival <= other.departure
    or other.arrival <= one.departure
    or every id in one.trailer_ids { not other.trailer_ids.has(id) }
}

// Whether that trip had the trailer at some time during `run`.
pub spec fn was_using(db: State, trip_id: Str, trailer_id: Str, run: Journey) -> Bool {
  db.trips.row(trip_id) is some(trip)
    and has_pulled(trip, trailer_id)
    and trip.journey.departure < run.arrival
    and run.departure < trip.journey.arrival
}

// Whether that trip makes the plan look logged, so that it reads "May already be logged".
pub spec fn looks_like(db: State, trip_id: Str, plan: Journey) -> Bool {
  any id in plan.trailer_ids { was_using(db, trip_id, id, plan) }
}

pub spec fn looks_logged(db: State, plan: Journey) -> Bool {
  opaque
  any id: Text { looks_like(db, id, plan) }
}

pub spec fn is_apart_from_other_trips(db: State, trip_id: Str, run: Journey) -> Bool {
  every id: Text {
    if id != trip_id and db.trips.row(id) is some(other) and other.struck_out is none {
      are_apart(run, other.journey)
    }
  }
}

pub spec fn can_be_booked(db: State, plan_id: Str, run: Journey) -> Bool {
  (every id in run.trailer_ids {
    db.trailers.row(id) is some(trailer) and trailer.retired_at is none
  })
    and every id: Text {
      if id != plan_id and db.plans.row(id) is some(other) { are_apart(run, other.journey) }
    }
}

// Whether the trailer is on no plan, and has no claimed job or defect.
pub spec fn is_unneeded(db: State, trailer_id: Str) -> Bool {
  opaque
  (every id: Text {
    if db.plans.row(id) is some(plan) { not plan.journey.trailer_ids.has(trailer_id) }
  })
    and not is_under_repair(db, trailer_id)
    and every id: Text {
      if db.jobs.row(id) is some(job) and job.trailer_id == trailer_id { job.claimed is none }
    }
}

// ## What's true of all the rows

pub spec fn no_trailer_is_on_two_trips(db: State) -> Bool {
  every id: Text {
    if db.trips.row(id) is some(trip) and trip.struck_out is none {
      is_apart_from_other_trips(db, id, trip.journey)
    }
  }
}

pub spec fn no_trailer_is_booked_twice(db: State) -> Bool {
  every id: Text {
    every other_id: Text {
      if id != other_id
          and db.plans.row(id) is some(plan)
          and db.plans.row(other_id) is some(other) {
        are_apart(plan.journey, other.journey)
      }
    }
  }
}

pub spec fn no_retired_trailer_is_needed(db: State) -> Bool {
  every id: Text {
    if db.trailers.row(id)?.retired_at is not none { is_unneeded(db, id) }
  }
}

// A row has one `kept_id`, so no repeat can be under two defects.
pub spec fn every_repeat_has_its_kept_defect(db: State) -> Bool {
  every id: Text {
    if db.defects.row(id) is some(defect) {
      is_repeat(defect) == (defect.kept_id is not none)
        and if defect.kept_id is some(kept_id) {
          db.defects.row(kept_id) is some(kept)
            and not is_repeat(kept)
            and kept.report.trailer_id == defect.report.trailer_id
        }
    }
  }
}

pub proof fn a_new_server_keeps_the_rules() {
  claim no_trailer_is_on_two_trips(State {})
  claim no_trailer_is_booked_twice(State {})
  claim no_retired_trailer_is_needed(State {})
  claim every_repeat_has_its_kept_defect(State {})
}
