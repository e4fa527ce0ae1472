// The rules that `State.rules` holds every change to. They don't call access.stet, so that one slip
// can't change both what a mutation allows and what it's checked against.
import unicode
import server/saved_state { Tx }
import ../share/journey { Journey, clock_slack, longest_trip, oldest_unconfirmed }
import ./reckoning
import ./roles { Role }
import ./state { Act, Defect, Service, Stamp, State, Trip }

fn is_manager(tx: Tx) -> Bool { tx.role >= Role.manager.rank() }
fn is_in_workshop(tx: Tx) -> Bool { tx.role >= Role.mechanic.rank() }

fn drives_or_manages(tx: Tx, driver_id: Str) -> Bool {
  is_manager(tx) or (not is_in_workshop(tx) and driver_id == tx.user_id)
}

fn is_stamped(stamp: Stamp, tx: Tx) -> Bool { stamp.by_id == tx.user_id and stamp.at == tx.now }

// ## People and trailers

// If share/joining.stet lets people join by themselves, they give their own name as they do.
pub fn only_manager_names_people(before: State, after: State, tx: Tx) -> Bool {
  after.names.all_changes(
    before.names,
    (id, old_name, _) => is_manager(tx) or (id == tx.user_id and old_name is none),
  )
}

// Someone who names themselves, as a manager added at start-up does, is always let in. Someone
// whose invitation was withdrawn still has a name, but is no longer a member.
pub fn new_names_are_free(before: State, after: State, tx: Tx) -> Bool {
  after.names.all_changes(before.names, (id, old_name, new_name) => {
    key = unicode.name_key(new_name else return true)
    is_exempt = if old_name is some(was) { unicode.name_key(was) == key } else { id == tx.user_id }

    is_exempt or after.names.all().to_list().all(((other_id, other)) => {
      other_id == id or tx.members.get(other_id) is none or unicode.name_key(other) != key
    })
  })
}

pub fn only_manager_changes_trailers(before: State, after: State, tx: Tx) -> Bool {
  after.trailers.all_changes(
    before.trailers,
    (_, _, trailer) => is_manager(tx) and trailer is not none,
  )
}

// ## Trips

pub fn drivers_change_only_own_trips(before: State, after: State, tx: Tx) -> Bool {
  after.trips.all_old_rows(before.trips, trip => drives_or_manages(tx, trip.journey.driver_id))
    and after.trips.all_new_values(
      before.trips,
      trip => trip.journey.driver_id,
      id => drives_or_manages(tx, id),
    )
}

pub fn trips_have_happened(before: State, after: State, tx: Tx) -> Bool {
  after.trips.all_new_values(
    before.trips,
    trip => trip.journey.arrival,
    arrival => arrival <= tx.now + clock_slack,
  )
}

pub fn old_arrivals_are_confirmed(before: State, after: State, tx: Tx) -> Bool {
  after.trips.all_changes(before.trips, (_, old_trip, new_trip) => {
    trip = new_trip else return true
    arrival = trip.journey.arrival
    old_trip?.journey.arrival == arrival
      or arrival >= tx.now - oldest_unconfirmed
      or trip.confirmed_arrival == arrival
  })
}

pub fn new_trips_have_no_history(before: State, after: State, tx: Tx) -> Bool {
  after.trips.all_changes(before.trips, (_, old_trip, new_trip) => {
    if old_trip is not none { return true }
    trip = new_trip else return true
    is_stamped(trip.logged, tx) and trip.corrections.is_empty() and trip.struck_out is none
  })
}

pub fn trips_keep_their_history(before: State, after: State, tx: Tx) -> Bool {
  after.trips.all_changes(before.trips, (_, old_trip, new_trip) => {
    was = old_trip else return true
    trip = new_trip else return false
    was.struck_out is none
      and trip.logged == was.logged
      and (is_correction(was, trip, tx) or is_striking_out(was, trip, tx))
  })
}

fn is_correction(was: Trip, trip: Trip, tx: Tx) -> Bool {
  count = was.corrections.size
  trip.struck_out is none
    and trip.corrections.size == count + 1
    and trip.corrections[..count] == was.corrections[..]
    and trip.corrections[count].was == was.journey
    and is_stamped(trip.corrections[count].stamp, tx)
}

fn is_striking_out(was: Trip, trip: Trip, tx: Tx) -> Bool {
  trip.journey == was.journey
    and trip.corrections == was.corrections
    and trip.struck_out is some(stamp)
    and is_stamped(stamp, tx)
}

pub fn trips_are_not_too_long(before: State, after: State) -> Bool {
  after.trips.all_new_values(
    before.trips,
    trip => trip.journey.arrival - trip.journey.departure,
    length => length <= longest_trip,
  )
}

pub fn trips_have_their_trailers(before: State, after: State) -> Bool {
  after.trips.all_changes(before.trips, (_, _, changed) => {
    trip = changed else return true
    trip.struck_out is not none or trip.journey.trailer_ids.all(id => {
      after.trailers.has(id) and count_trips_during(after, id, trip.journey) == 1
    })
  })
}

// By the rule on a trip's length, none that arrives later than these can overlap `run`.
fn count_trips_during(db: State, trailer_id: Str, run: Journey) -> Int {
  nearby = db.trips
    .all_by(it => it.trailer)
    .after((trailer_id, run.departure))
    .through((trailer_id, run.arrival + longest_trip))
  nearby.values().count(other => other.journey.departure < run.arrival)
}

// ## The workshop

pub fn only_manager_sets_jobs(before: State, after: State, tx: Tx) -> Bool {
  is_manager(tx) or after.jobs.all_changes(before.jobs, (_, old_job, new_job) => {
    old_job?.schedule == new_job?.schedule and old_job?.trailer_id == new_job?.trailer_id
  })
}

// If a job moved, one trailer's sign-offs would count for another.
pub fn jobs_stay_with_their_trailers(before: State, after: State) -> Bool {
  after.jobs.all_changes(before.jobs, (_, old_job, new_job) => {
    job = new_job else return true
    if old_job is some(was) {
      was.trailer_id == job.trailer_id
    } else {
      after.trailers.has(job.trailer_id)
    }
  })
}

pub fn jobs_were_last_done_in_the_past(before: State, after: State, tx: Tx) -> Bool {
  after.jobs.all_new_values(
    before.jobs,
    job => job.schedule.last_done,
    last_done => last_done <= tx.now + clock_slack,
  )
}

// A later start would override the sign-off. Any other would count, unseen, if that were struck
// out.
pub fn signed_off_jobs_keep_their_start(before: State, after: State) -> Bool {
  after.jobs.all_changes(before.jobs, (id, old_job, new_job) => {
    (some(was), some(job)) = (old_job?.schedule, new_job?.schedule) else return true
    (job.last_done == was.last_done and job.unlogged_km == was.unlogged_km)
      or standing_sign_offs(before, id).all(((_, service)) => service.done_at < was.last_done)
  })
}

pub fn claimed_jobs_stay(before: State, after: State) -> Bool {
  after.jobs.all_changes(
    before.jobs,
    (_, old_job, new_job) => old_job?.claimed is none or new_job is not none,
  )
}

pub fn claims_are_respected(before: State, after: State, tx: Tx) -> Bool {
  after.jobs.all_changes(
    before.jobs,
    (_, old_job, new_job) => respects_claim(old_job?.claimed, new_job?.claimed, tx),
  )
}

fn respects_claim(old_claim: Stamp?, new_claim: Stamp?, tx: Tx) -> Bool {
  match (old_claim, new_claim) {
    (none, some(stamp)) => is_in_workshop(tx) and is_stamped(stamp, tx)
    (some(stamp), none) => stamp.by_id == tx.user_id or is_manager(tx)
    else => old_claim == new_claim
  }
}

fn all_new_sign_offs(before: State, after: State, rule: fn(Text, Service) -> Bool) -> Bool {
  after.services.all_changes(before.services, (id, old_service, new_service) => {
    old_service is not none or rule(id, new_service else return true)
  })
}

// A sign-off uses up the claim, and is for work that has been done.
pub fn only_claimant_signs_off(before: State, after: State, tx: Tx) -> Bool {
  all_new_sign_offs(before, after, (_, service) => {
    is_in_workshop(tx)
      and is_stamped(service.signed, tx)
      and before.jobs.get(service.job_id)?.claimed?.by_id == tx.user_id
      and after.jobs.get(service.job_id)?.claimed is none
      and service.done_at <= tx.now + clock_slack
  })
}

pub fn a_claim_gets_one_sign_off(before: State, after: State) -> Bool {
  all_new_sign_offs(before, after, (id, service) => {
    all_new_sign_offs(
      before,
      after,
      (other_id, other) => other_id == id or other.job_id != service.job_id,
    )
  })
}

pub fn sign_offs_match_their_jobs(before: State, after: State) -> Bool {
  all_new_sign_offs(before, after, (_, service) => {
    job = before.jobs.get(service.job_id) else return false
    service.trailer_id == job.trailer_id
      and service.title == job.schedule.title
      and service.struck_out is none
  })
}

pub fn sign_offs_are_in_order(before: State, after: State) -> Bool {
  all_new_sign_offs(before, after, (_, service) => {
    job = before.jobs.get(service.job_id) else return false
    service.done_at >= job.schedule.last_done
      and standing_sign_offs(before, service.job_id)
        .all(((_, other)) => other.done_at <= service.done_at)
  })
}

fn standing_sign_offs(db: State, job_id: Str) -> List<(Text, Service)> {
  claim every (id, service) in result {
    db.services.row(id) == service and service.job_id == job_id and service.struck_out is none
  }

  db.services.all_by(it => it.job).under(job_id).to_list()
}

pub fn sign_offs_stand(before: State, after: State, tx: Tx) -> Bool {
  after.services.all_changes(before.services, (_, old_service, new_service) => {
    was = old_service else return true
    stamp = new_service?.struck_out else return false
    was.struck_out is none
      and new_service == Service { ..was, struck_out: stamp }
      and is_stamped(stamp, tx)
      and may_strike_out(was.signed, tx)
  })
}

fn may_strike_out(signed: Stamp, tx: Tx) -> Bool {
  is_manager(tx) or (is_in_workshop(tx) and signed.by_id == tx.user_id)
}

// ## Plans

pub fn drivers_change_only_own_plans(before: State, after: State, tx: Tx) -> Bool {
  after.plans.all_old_rows(before.plans, plan => drives_or_manages(tx, plan.journey.driver_id))
    and after.plans.all_new_values(
      before.plans,
      plan => plan.journey.driver_id,
      id => drives_or_manages(tx, id),
    )
}

pub fn plans_are_ahead(before: State, after: State, tx: Tx) -> Bool {
  after.plans.all_new_values(
    before.plans,
    plan => plan.journey.arrival,
    arrival => arrival > tx.now,
  )
}

pub fn plans_have_their_trailers(before: State, after: State) -> Bool {
  after.plans.all_changes(before.plans, (id, _, changed) => {
    plan = changed else return true
    has_its_trailers(after, id, plan.journey)
  })
}

fn has_its_trailers(db: State, plan_id: Str, run: Journey) -> Bool {
  claim result == reckoning.can_be_booked(db, plan_id, run)

  for id in run.trailer_ids {
    if not db.trailers.has(id) or is_retired(db, id) { return false }
  }

  for (id, other) in db.plans.all().to_list() {
    prove identical(db.plans.row(id), some(other))
    if id != plan_id and clash(run, other.journey) { return false }
  }

  true
}

fn clash(one: Journey, other: Journey) -> Bool {
  claim result == not reckoning.are_apart(one, other)

  one.departure < other.arrival
    and other.departure < one.arrival
    and one.trailer_ids.any(id => other.trailer_ids.has(id))
}

pub fn plans_gain_no_unsafe_trailer(before: State, after: State) -> Bool {
  after.plans.all_changes(before.plans, (_, old_plan, new_plan) => {
    plan = new_plan else return true
    plan.journey.trailer_ids.all(id => {
      (old_plan is some(was) and was.journey.trailer_ids.has(id)) or not is_off_the_road(after, id)
    })
  })
}

fn is_off_the_road(db: State, trailer_id: Str) -> Bool {
  claim result == reckoning.is_off_the_road(db, trailer_id)

  db.defects
    .all_with_key(it => it.open, trailer_id)
    .to_list()
    .any(((_, defect)) => defect.severity is :unsafe)
}

// ## Defects

pub fn new_defects_are_just_reports(before: State, after: State, tx: Tx) -> Bool {
  after.defects.all_changes(before.defects, (_, old_defect, new_defect) => {
    if old_defect is not none { return true }
    report = new_defect?.report else return true
    new_defect == Defect { report, severity: report.severity }
      and is_stamped(report.stamp, tx)
      and after.trailers.has(report.trailer_id)
      and not is_retired(after, report.trailer_id)
  })
}

pub fn defects_keep_their_record(before: State, after: State, tx: Tx) -> Bool {
  after.defects.all_changes(before.defects, (_, old_defect, new_defect) => {
    was = old_defect else return true
    defect = new_defect else return false
    count = was.steps.size
    if defect.steps == was.steps {
      return defect.report == was.report and defect.severity == was.severity
    }

    defect.report == was.report
      and defect.steps.size == count + 1
      and defect.steps[..count] == was.steps[..]
      and is_stamped(defect.steps[count].stamp, tx)
  })
}

pub fn defect_steps_are_allowed(before: State, after: State, tx: Tx) -> Bool {
  after.defects.all_changes(before.defects, (_, old_defect, new_defect) => {
    (some(was), some(defect)) = (old_defect, new_defect) else return true
    step = defect.steps.get(was.steps.size) else return true
    (from, to) = (was.severity, defect.severity)
    is_judgment = is_open(was) and defect.claimed == was.claimed
    is_unclaimed_and_as_it_was = defect.claimed is none and from == to
    match step.act {
      :raised => is_judgment and from is :safe and to is :unsafe
      :lowered(_) => is_judgment and is_manager(tx) and from is :unsafe and to is :safe
      :dismissed(_) => is_judgment and is_manager(tx) and is_unclaimed_and_as_it_was
      :repaired(_) =>
        is_in_workshop(tx) and was.claimed?.by_id == tx.user_id and is_unclaimed_and_as_it_was
      :struck_out => was.steps.last() is some(repair)
        and repair.act is :repaired(_)
        and may_strike_out(repair.stamp, tx)
        and is_unclaimed_and_as_it_was
      :marked_as_repeat(picked_id) => is_judgment
        and is_in_workshop(tx)
        and is_unclaimed_and_as_it_was
        and defect.kept_id == picked_id
        and after.defects.get(picked_id) is some(kept)
        and is_open(kept)
    }
  })
}

fn is_open(defect: Defect) -> Bool {
  last = defect.steps.last() else return true
  last.act is :raised | :lowered(_) | :struck_out
}

// This is the harm that the rules above are there to prevent, whichever steps they allow.
pub fn unsafe_defects_are_answered(before: State, after: State, tx: Tx) -> Bool {
  after.defects.all_changes(before.defects, (_, old_defect, new_defect) => {
    was = old_defect else return true
    defect = new_defect else return false
    if not is_open(was) or was.severity is :safe { return true }
    if is_open(defect) and defect.severity is :unsafe { return true }
    step = defect.steps.get(was.steps.size) else return false
    is_stamped(step.stamp, tx) and match step.act {
      :repaired(note) => is_in_workshop(tx) and not note.is_blank()
      :lowered(reason) | :dismissed(reason) => is_manager(tx) and not reason.is_blank()

      // This answers nothing, so the kept defect has to hold the trailer in its place.
      :marked_as_repeat(picked_id) => after.defects.get(picked_id) is some(kept)
        and kept.report.trailer_id == was.report.trailer_id
        and is_open(kept)
        and kept.severity is :unsafe
      else => false
    }
  })
}

pub fn defect_claims_are_respected(before: State, after: State, tx: Tx) -> Bool {
  after.defects.all_changes(
    before.defects,
    (_, old_defect, new_defect) => respects_claim(old_defect?.claimed, new_defect?.claimed, tx),
  )
}

pub fn repeats_move_only_by_marking(before: State, after: State, tx: Tx) -> Bool {
  after.defects.all_changes(before.defects, (_, old_defect, new_defect) => {
    if old_defect?.kept_id == new_defect?.kept_id { return true }
    kept_id = new_defect?.kept_id else return false
    marked = if old_defect?.kept_id is some(id) { after.defects.get(id) } else { new_defect }
    is_in_workshop(tx) and marked?.steps.last()?.act == Act.marked_as_repeat(kept_id)
  })
}

pub fn repeats_have_their_kept_defects(before: State, after: State) -> Bool {
  after.defects.all_changes(before.defects, (id, _, changed) => {
    defect = changed else return true
    is_marked = defect.steps.last()?.act is some(:marked_as_repeat(_))
    kept_id = defect.kept_id else return not is_marked
    is_marked
      and after.defects.count_by(it => it.kept, id) == 0
      and after.defects.get(kept_id) is some(kept)
      and kept.kept_id is none
      and kept.report.trailer_id == defect.report.trailer_id
  })
}

pub fn defects_leave_distances_alone(before: State, after: State) -> Bool {
  after.defects.all_changes(before.defects, (_, _, _) => false)
    or (after.trailers.all_changes(before.trailers, (_, _, _) => false)
      and after.trips.all_changes(before.trips, (_, _, _) => false)
      and after.services.all_changes(before.services, (_, _, _) => false)
      and after.jobs.all_changes(before.jobs, (_, was, job) => was?.schedule == job?.schedule))
}

// ## Retired trailers

fn is_retired(db: State, trailer_id: Str) -> Bool {
  db.trailers.get(trailer_id)?.retired_at is not none
}

pub fn trips_left_before_retirement(before: State, after: State) -> Bool {
  after.trips.all_new_values(
    before.trips,
    trip => trip.journey,
    run => {
      not run.trailer_ids.any(
        id => after.trailers.get(id)?.retired_at is some(at) and at <= run.departure
      )
    },
  )
}

pub fn claimed_jobs_are_in_service(before: State, after: State) -> Bool {
  after.jobs.all_changes(before.jobs, (_, old_job, new_job) => {
    job = new_job else return true
    was_claimed = old_job?.claimed is not none and old_job?.trailer_id == job.trailer_id
    was_claimed or job.claimed is none or not is_retired(after, job.trailer_id)
  })
}

pub fn claimed_defects_are_in_service(before: State, after: State) -> Bool {
  after.defects.all_changes(before.defects, (_, old_defect, new_defect) => {
    defect = new_defect else return true
    was_claimed = old_defect?.claimed is not none and old_defect?.report == defect.report
    was_claimed or defect.claimed is none or not is_retired(after, defect.report.trailer_id)
  })
}

pub fn needed_trailers_stay(before: State, after: State) -> Bool {
  after.trailers.all_changes(before.trailers, (id, _, _) => {
    is_retired(before, id) or not is_retired(after, id) or is_unneeded(after, id)
  })
}

fn is_unneeded(db: State, trailer_id: Str) -> Bool {
  claim result == reckoning.is_unneeded(db, trailer_id)

  db.plans.all().to_list().all(((_, plan)) => not plan.journey.trailer_ids.has(trailer_id))
    and db.jobs
      .all_with_key(it => it.trailer, trailer_id)
      .to_list()
      .all(((_, job)) => job.claimed is none)
    and db.defects
      .all_with_key(it => it.open, trailer_id)
      .to_list()
      .all(((_, defect)) => defect.claimed is none)
}
