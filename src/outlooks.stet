// The planned trips as they're shown, each with its forecast.
import extra/text_order
import server/backend { Now, User }
import ../share/journey { Journey }
import ./access
import ./access { Actor }
import ./defects
import ./forecast
import ./forecast { Candidate, Forecast, JobWear, OpenDefect, Outlook, Proposal }
import ./journeys
import ./journeys { ShownJourney }
import ./marks
import ./marks { Lookalike }
import ./reckoning
import ./state { Defect, Plan, State }
import ./upkeep
import ./upkeep { JobStatus }

part proofs/outlooks

pub type Stage = ahead | on_the_road | awaiting_log

pub data ShownPlan {
  key id: Text,
  shown: ShownJourney,
  stage: Stage,
  may_change: Bool,
  forecast: Forecast,
  lookalikes: List<Lookalike>,  // The plan is marked if there are any.
}

// A forecast reads every plan, so a query makes only a few.
const page_size = 24
const next_count = 2

pub data PlanPage { plans: List<ShownPlan>, number: Size, page_count: Size }

// If there's no such page, this gives the nearest.
export query list(user: User, db: State, now: Now, page: Int) -> PlanPage {
  claim if have_trailers(db.plans.entries(), db) { succeeds }
  claim if succeeds { are_right(result.plans, db) }

  // Every plan is on one of the pages.
  claim if succeeds { db.plans.entries().size <= result.page_count * page_size }
  claim if succeeds and 1 <= page <= result.page_count {
    every at, (id, _) in plans_in_order(db) {
      if (page - 1) * page_size <= at < page * page_size {
        any shown in result.plans { shown.id == id }
      }
    }
  }

  plans = plans_in_order(db)
  page_count = max(1, plans.size.ceil_div(page_size))
  number = page.clamp(1, page_count)
  on_page = plans[(number - 1) * page_size..min(number * page_size, plans.size)]
  PlanPage { plans: show_each(db, access.reader(user), now, on_page), number, page_count }
}

// The first few of the user's own plans.
export query own_next(user: User, db: State, now: Now) -> List<ShownPlan> {
  claim if have_trailers(db.plans.entries(), db) { succeeds }
  claim if succeeds { are_right(result, db) }

  var own = plans_in_order(db).filter(((_, plan)) => plan.journey.driver_id == user.id)
  own.truncate(next_count)
  show_each(db, access.reader(user), now, own)
}

pub data PlanToLog { key id: Text, shown: ShownJourney, is_marked: Bool }

// The plans that are due to have left, and that the user may log.
export query to_log(user: User, db: State, now: Now) -> List<PlanToLog> {
  claim succeeds and every it in result {
    db.plans.row(it.id) is some(plan) and it.is_marked == reckoning.is_marked(db, plan.journey)
  }

  actor = access.reader(user)
  plans_in_order(db)
    .filter(
      ((_, plan)) => plan.journey.departure <= now and actor.may_act_for(plan.journey.driver_id)
    )
    .map(((id, plan)) => PlanToLog {
      id,
      shown: journeys.show(db, plan.journey),
      is_marked: marks.is_marked(db, plan.journey),
    })
}

export query one(user: User, db: State, now: Now, id: Text) -> ShownPlan {
  claim succeeds == (db.plans.row(id) is not none)
  claim if succeeds {
    is_forecast_of(id, result.forecast, db) and has_its_lookalikes(result, db)
  }

  claim if succeeds {
    db.plans.row(id) is some(plan)
      and covers_the_fleet(result.forecast, db, id, proposal(plan.journey))
  }

  show(db, access.reader(user), now, id, db.trailers.all().keys())
}

// The forecast for a form that's being filled in. `plan_id` is the plan that it would replace.
export query preview(_user: User, db: State, plan_id: Text?, trip: Proposal) -> Forecast {
  claim succeeds
    and is_right(result, db, plan_id, trip)
    and covers_the_fleet(result, db, plan_id, trip)

  forecast_among(db, db.trailers.all().keys(), plan_id, trip)
}

pub data DoubtfulPlan { key id: Text, shown: ShownJourney, is_marked: Bool, is_past: Bool }

// The earlier plans that the forecast for this train counts, though they may be over. `plan_id` is
// as for `preview`.
export query doubtful(
  _user: User,
  db: State,
  now: Now,
  plan_id: Text?,
  departure: Moment,
  trailer_ids: List<Text>,
) -> List<DoubtfulPlan> {
  claim succeeds and every it in result {
    db.plans.row(it.id) is some(plan)
      and reckoning.is_counted(db, it.id, plan_id, departure, trailer_ids)
      and it.is_marked == reckoning.is_marked(db, plan.journey)
      and it.is_past == (plan.journey.arrival <= now)
      and (it.is_marked or it.is_past)
  }

  claim succeeds and every (id, plan) in db.plans.entries() {
    if reckoning.is_counted(db, id, plan_id, departure, trailer_ids)
        and (reckoning.is_marked(db, plan.journey) or plan.journey.arrival <= now) {
      any it in result { it.id == id }
    }
  }

  train = Set.of(trailer_ids)
  plans_in_order(db).filter_map(((id, plan)) => {
    run = plan.journey
    if plan_id == id or run.departure >= departure or not run.trailer_ids.any(it => train.has(it)) {
      return none
    }

    (is_marked, is_past) = (marks.is_marked(db, run), stage(run, now) is :awaiting_log)
    if not (is_marked or is_past) { return none }
    DoubtfulPlan { id, shown: journeys.show(db, run), is_marked, is_past }
  })
}

// The plans and their ids, with the next to leave first.
pub fn plans_in_order(db: State) -> List<(Text, Plan)> {
  claim are_in_order(result, db)

  db.plans.all().to_list().sorted_by(((_, plan)) => plan.journey.departure)
}

pub spec fn are_in_order(plans: [(Text, Plan)], db: State) -> Bool {
  is_permutation(plans, db.plans.entries()) and every i in 0..plans.size {
    every j in 0..i { plans[j].1.journey.departure <= plans[i].1.journey.departure }
  }
}

fn other_plans(db: State, plan_id: Str?) -> List<Journey> {
  claim is_permutation(result, reckoning.other_plans(db, plan_id))

  plans_in_order(db).filter(((id, _)) => plan_id != id).map(((_, plan)) => plan.journey)
}

// These forecasts cover only each plan's own trailers, and so have no spares.
fn show_each(db: State, actor: Actor, now: Moment, plans: [(Text, Plan)]) -> List<ShownPlan> {
  proved require every (id, plan) in plans { identical(db.plans.row(id), some(plan)) }
  claim if have_trailers(plans, db) { succeeds }
  claim if succeeds { are_right(result, db) }
  claim if succeeds {
    result.size == plans.size and every i in 0..plans.size { result[i].id == plans[i].0 }
  }

  plans.map(((id, plan)) => show(db, actor, now, id, plan.journey.trailer_ids))
}

fn show(db: State, actor: Actor, now: Moment, id: Str, trailer_ids: [Text]) -> ShownPlan {
  claim succeeds == (db.plans.row(id) is not none and all_exist(trailer_ids, db))
  claim if succeeds {
    result.id == id
      and has_its_lookalikes(result, db)
      and db.plans.row(id) is some(plan)
      and is_right(result.forecast, db, id, proposal(plan.journey))
      and every it in trailer_ids {
        is_covered(it, result.forecast, db, id, proposal(plan.journey))
      }
  }

  plan = access.plan(db, id)
  ShownPlan {
    id,
    shown: journeys.show(db, plan),
    stage: stage(plan, now),
    may_change: actor.may_act_for(plan.driver_id),
    forecast: forecast_among(db, trailer_ids, id, proposal(plan)),
    lookalikes: marks.lookalikes(db, plan),
  }
}

fn stage(plan: Journey, now: Moment) -> Stage {
  if now < plan.departure { return :ahead }
  if now < plan.arrival { :on_the_road } else { :awaiting_log }
}

pub fn proposal(plan: Journey) -> Proposal {
  claim result.km == plan.km and result.trailer_ids == plan.trailer_ids
  claim result.departure == plan.departure and result.arrival == plan.arrival

  Journey { km, departure, arrival, trailer_ids, .. } = plan
  Proposal { km, departure, arrival, trailer_ids }
}

pub fn is_offered(db: State, trailer_id: Text, plan_id: Text, plan: Journey) -> Bool {
  claim if succeeds { result == is_spare(db, trailer_id, plan_id, proposal(plan)) }

  found = forecast_among(db, [trailer_id], plan_id, proposal(plan))
  found.spares.any(it => it.trailer.id == trailer_id)
}

fn forecast_among(db: State, trailer_ids: [Text], plan_id: Str?, trip: Proposal) -> Forecast {
  claim succeeds == all_exist(trailer_ids, db)
  claim if succeeds { is_right(result, db, plan_id, trip) }
  claim if succeeds {
    every id in trailer_ids { is_covered(id, result, db, plan_id, trip) }
  }

  fleet = candidates(db, trailer_ids, trip)
  others = other_plans(db, plan_id)
  found = forecast.forecast(fleet, others, trip)
  proof forecasts_agree(found, fleet, others, db, plan_id, trip)
  found
}

fn candidates(db: State, trailer_ids: [Text], trip: Proposal) -> List<Candidate> {
  claim succeeds == all_exist(trailer_ids, db)
  claim if succeeds {
    every it in result { is_saved(it, db) and has_repeats_for(trip, it, db) }
  }

  claim if succeeds {
    every id in trailer_ids {
      any it in result { it.trailer.id == id }
    }
  }

  var fleet = trailer_ids.map(id => candidate(db, id, trip))
  text_order.sort_by(edit fleet, it => it.trailer.number)
  fleet
}

fn candidate(db: State, id: Str, trip: Proposal) -> Candidate {
  claim succeeds == (db.trailers.row(id) is not none)
  claim if succeeds {
    result.trailer.id == id and is_saved(result, db) and has_repeats_for(trip, result, db)
  }

  trailer = access.trailer(db, id)
  Candidate {
    trailer: journeys.tag(db, id),
    kind: trailer.details.kind,
    is_retired: trailer.retired_at is not none,
    jobs: upkeep.jobs_of(db, id).map(job_wear),
    defects: open_defects(db, id, trip.trailer_ids.has(id)),
  }
}

fn open_defects(db: State, trailer_id: Str, is_in_train: Bool) -> List<OpenDefect> {
  claim are_open_defects(result, db, trailer_id)
  claim if is_in_train { have_their_repeats(result, db) }

  defects.open_on(db, trailer_id).map(((id, defect)) => OpenDefect {
    id,
    fault: defect.report.fault,
    severity: defect.severity,
    is_claimed: defect.claimed is not none,
    repeats: if is_in_train { defects.repeats_of(db, id) } else { [] },
  })
}

pub fn job_wear(status: JobStatus) -> JobWear {
  JobStatus { id, job, wear, .. } = status
  JobWear { id, title: job.schedule.title, wear, is_claimed: job.claimed is not none }
}

// ## What a forecast has to say, going by the saved rows

spec fn all_exist(trailer_ids: [Text], db: State) -> Bool {
  every id in trailer_ids { db.trailers.row(id) is not none }
}

spec fn have_trailers(plans: [(Text, Plan)], db: State) -> Bool {
  every (_, plan) in plans { all_exist(plan.journey.trailer_ids, db) }
}

spec fn are_right(plans: [ShownPlan], db: State) -> Bool {
  every shown in plans {
    is_forecast_of(shown.id, shown.forecast, db) and has_its_lookalikes(shown, db)
  }
}

spec fn has_its_lookalikes(shown: ShownPlan, db: State) -> Bool {
  db.plans.row(shown.id) is some(plan) and marks.are_lookalikes(shown.lookalikes, db, plan.journey)
}

// It's true of that plan, and has each of the plan's own trailers.
pub spec fn is_forecast_of(plan_id: Text, shown: Forecast, db: State) -> Bool {
  db.plans.row(plan_id) is some(plan)
    and is_right(shown, db, plan_id, proposal(plan.journey))
    and every id in plan.journey.trailer_ids {
      if db.trailers.row(id) is not none {
        any it in shown.train { it.trailer.id == id }
      }
    }
}

spec fn covers_the_fleet(shown: Forecast, db: State, plan_id: Str?, trip: Proposal) -> Bool {
  every id: Text {
    if db.trailers.row(id) is not none { is_covered(id, shown, db, plan_id, trip) }
  }
}

// All that it shows is true.
pub spec fn is_right(shown: Forecast, db: State, plan_id: Str?, trip: Proposal) -> Bool {
  (every it in shown.train + shown.spares + shown.ruled_out {
    has_right_figures(it, db, plan_id, trip) and has_its_defects(it, db)
  })
    and (every it in shown.train {
      trip.trailer_ids.has(it.trailer.id) and have_their_repeats(it.defects, db)
    })
    and every it in shown.spares { is_spare(db, it.trailer.id, plan_id, trip) }
}

// It doesn't leave this trailer out of the train, or out of the spares.
pub spec fn is_covered(
  id: Text,
  shown: Forecast,
  db: State,
  plan_id: Str?,
  trip: Proposal,
) -> Bool {
  (if trip.trailer_ids.has(id) {
    any it in shown.train { it.trailer.id == id }
  })
    and if is_spare(db, id, plan_id, trip) {
      any it in shown.spares { it.trailer.id == id }
    }
}

// It warns of just the jobs that fall due by arrival, says where, and says how far the nearest is
// from due on arrival, and how far the trailer has to go on earlier plans.
pub spec fn has_right_figures(shown: Outlook, db: State, plan_id: Str?, trip: Proposal) -> Bool {
  opaque
  shown.planned_km == reckoning.km_planned(db, shown.trailer.id, plan_id, trip.departure)
    and (every id: Text {
      if db.jobs.row(id) is some(job) and job.trailer_id == shown.trailer.id {
        left = reckoning.km_left_on_leaving(db, id, job, plan_id, trip.departure)
        (shown.km_left_on_arrival is some(least) and least <= left - trip.km)
          and if left <= trip.km {
            any due in shown.falling_due { due.job_id == id }
          }
      }
    })
    and (every due in shown.falling_due {
      db.jobs.row(due.job_id) is some(job)
        and job.trailer_id == shown.trailer.id
        and reckoning.km_left_on_leaving(db, due.job_id, job, plan_id, trip.departure) <= trip.km
        and due.after_km
          == max(0, reckoning.km_left_on_leaving(db, due.job_id, job, plan_id, trip.departure))
    })
    and if shown.km_left_on_arrival is some(least) {
      any id: Text {
        db.jobs.row(id) is some(job)
          and job.trailer_id == shown.trailer.id
          and least == reckoning.km_left_on_leaving(db, id, job, plan_id, trip.departure) - trip.km
      }
    }
}

spec fn has_its_defects(shown: Outlook, db: State) -> Bool {
  opaque
  are_open_defects(shown.defects, db, shown.trailer.id)
    and shown.is_off_the_road == reckoning.is_off_the_road(db, shown.trailer.id)
}

// They're just the trailer's open defects, each as it stands.
spec fn are_open_defects(shown: [OpenDefect], db: State, trailer_id: Str) -> Bool {
  opaque
  (every it in shown {
    db.defects.row(it.id) is some(defect)
      and reckoning.is_open_on(defect, trailer_id)
      and it.fault == defect.report.fault
      and it.severity == defect.severity
      and it.is_claimed == (defect.claimed is not none)
  })
    and every id: Text {
      if db.defects.row(id) is some(defect) and reckoning.is_open_on(defect, trailer_id) {
        any it in shown { it.id == id }
      }
    }
}

spec fn have_their_repeats(shown: [OpenDefect], db: State) -> Bool {
  opaque
  every it in shown { defects.are_repeats_of(it.repeats, db, it.id) }
}

// Whatever else a forecast says, it offers no trailer that has an open unsafe defect, and a plan
// that has that trailer says so, in the reporter's words.
pub proof fn no_plan_hides_an_unsafe_defect(
  db: State,
  plan_id: Text,
  shown: Forecast,
  id: Text,
  defect: Defect,
) {
  spec trailer_id = defect.report.trailer_id

  require is_forecast_of(plan_id, shown, db), db.trailers.row(trailer_id) is not none
  require db.defects.row(id) == defect, reckoning.keeps_off_the_road(defect, trailer_id)

  claim every it in shown.spares { it.trailer.id != trailer_id }
  claim if db.plans.row(plan_id) is some(plan) and plan.journey.trailer_ids.has(trailer_id) {
    any it in shown.train {
      it.trailer.id == trailer_id
        and it.is_off_the_road
        and any named in it.defects { named.fault == defect.report.fault }
    }
  }
}

pub spec fn is_spare(db: State, trailer_id: Text, plan_id: Str?, trip: Proposal) -> Bool {
  opaque
  db.trailers.row(trailer_id) is some(trailer)
    and trailer.retired_at is none
    and not trip.trailer_ids.has(trailer_id)
    and not reckoning.is_off_the_road(db, trailer_id)
    and not reckoning.is_under_repair(db, trailer_id)
    and forecast.is_unbooked(trailer_id, reckoning.other_plans(db, plan_id), trip)
    and every id: Text {
      if db.jobs.row(id) is some(job) and job.trailer_id == trailer_id {
        job.claimed is none
          and reckoning.km_left_on_leaving(db, id, job, plan_id, trip.departure) > trip.km
      }
    }
}
