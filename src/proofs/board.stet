// Shows that going through a trailer's plans in order finds the first that a job falls due on.
part of board

import ../timetable

spec fn has_jobs_of(trailer_id: Text, entries: [BoardJob], db: State) -> Bool {
  every id: Text {
    if db.jobs.row(id)?.trailer_id == trailer_id and needs_attention(db, id) {
      any entry in entries { entry.job.id == id }
    }
  }
}

spec fn has_defects_of(trailer_id: Text, entries: [BoardDefect], db: State) -> Bool {
  every id: Text {
    if db.defects.row(id) is some(defect) and reckoning.is_open_on(defect, trailer_id) {
      any entry in entries { entry.defect.id == id }
    }
  }
}

spec fn booked(plans: [(Text, Plan)], trailer_id: Text) -> [Journey] {
  plans
    .filter(((_, plan)) => plan.journey.trailer_ids.has(trailer_id))
    .map(((_, plan)) => plan.journey)
}

// What `plan` adds to the job's distance before `departure`.
spec fn km_added(plan: Journey, status: JobStatus, departure: Moment) -> Int {
  counts = plan.trailer_ids.has(status.job.trailer_id) and plan.departure < departure
  if counts { plan.km } else { 0 }
}

spec fn is_needed_at(at: Int, plans: [(Text, Plan)], status: JobStatus) -> Bool {
  opaque
  0 <= at < plans.size
    and plans[at].1.journey.trailer_ids.has(status.job.trailer_id)
    and status.wear.every_km
        - status.wear.run_km
        - booked(plans[..at], status.job.trailer_id)
          .sum(plan => km_added(plan, status, plans[at].1.journey.departure))
      <= plans[at].1.journey.km
}

spec fn is_first_in(plans: [(Text, Plan)], needed_for: NeededFor?, status: JobStatus) -> Bool {
  match needed_for {
    none => every i in 0..plans.size { not is_needed_at(i, plans, status) }
    some(need) => any at in 0..plans.size {
      is_needed_at(at, plans, status)
        and need.plan_id == plans[at].0
        and need.departure == plans[at].1.journey.departure
        and every i in 0..at { not is_needed_at(i, plans, status) }
    }
  }
}

// A plan itself, and those that are later in the list, add nothing before it leaves.
proof fn only_earlier_plans_count(at: Int, plans: [(Text, Plan)], status: JobStatus, db: State) {
  require 0 <= at < plans.size,
    upkeep.is_right_status(status, db),
    timetable.are_in_order(plans, db)
  claim is_needed_at(at, plans, status) == falls_due_on(db, status.id, plans[at].0)

  spec plan_id = plans[at].0
  spec departure = plans[at].1.journey.departure
  spec total = plans.sum(((_, plan)) => km_added(plan.journey, status, departure))
  prove identical(db.plans.row(plan_id), some(plans[at].1))
  prove plans[at..].sum(((_, plan)) => km_added(plan.journey, status, departure)) == 0
  prove booked(plans[..at], status.job.trailer_id).sum(plan => km_added(plan, status, departure))
    == total
  prove db.plans.entries().sum(((_, plan)) => km_added(plan.journey, status, departure)) == total
  prove reckoning.other_plans(db, plan_id).sum(plan => km_added(plan, status, departure)) == total
  prove reckoning.km_left_on_leaving(db, status.id, status.job, plan_id, departure)
    == status.wear.every_km - status.wear.run_km - total
}

proof fn needs_agree(needed_for: NeededFor?, status: JobStatus, plans: [(Text, Plan)], db: State) {
  require is_first_in(plans, needed_for, status)
  claim if upkeep.is_right_status(status, db) and timetable.are_in_order(plans, db) {
    is_first_need(needed_for, status.id, db)
  }

  if upkeep.is_right_status(status, db) and timetable.are_in_order(plans, db) {
    prove every at in 0..plans.size {
      is_needed_at(at, plans, status) == falls_due_on(db, status.id, plans[at].0)
    } by {
      only_earlier_plans_count(at, plans, status, db)
    }

    prove every at in 0..plans.size { identical(db.plans.row(plans[at].0), some(plans[at].1)) }
    prove every id: Text {
      if db.plans.row(id) is not none {
        any at in 0..plans.size { plans[at].0 == id }
      }
    }
  }
}
