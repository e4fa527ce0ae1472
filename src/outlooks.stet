// The planned trips as they're shown, each with its forecast.
import server/backend { Now, User }
import ../share/journey { Journey }
import ./access
import ./access { Actor }
import ./forecast { Forecast, Proposal, proposal }
import ./forecast_spec {
  all_exist, covers_the_fleet, is_covered, is_forecast_of, is_right_forecast,
}
import ./forecaster
import ./journeys
import ./journeys { ShownJourney }
import ./lookalikes
import ./lookalikes { Lookalike }
import ./reckoning
import ./state { Plan, State }
import ./timetable

pub type Stage = ahead | on_the_road | awaiting_log

pub data ShownPlan {
  key id: Text,
  shown: ShownJourney,
  stage: Stage,
  may_change: Bool,
  forecast: Forecast,
  lookalikes: List<Lookalike>,  // The plan looks logged if there are any.
}

// A forecast reads every plan, so a query makes only a few.
const page_size = 24
const next_count = 2

pub data PlanPage { plans: List<ShownPlan>, number: Size, page_count: Size }

// If there's no such page, this gives the nearest.
export query list(user: User, db: State, now: Now, page: Int) -> PlanPage {
  claim if have_trailers(db.plans.entries(), db) { succeeds }
  claim if succeeds { are_right_plans(result.plans, db) }

  // Every plan is on one of the pages.
  claim if succeeds { db.plans.entries().size <= result.page_count * page_size }
  claim if succeeds and 1 <= page <= result.page_count {
    every at, (id, _) in timetable.in_order(db) {
      if (page - 1) * page_size <= at < page * page_size {
        any shown in result.plans { shown.id == id }
      }
    }
  }

  plans = timetable.in_order(db)
  page_count = max(1, plans.size.ceil_div(page_size))
  number = page.clamp(1, page_count)
  on_page = plans[(number - 1) * page_size..min(number * page_size, plans.size)]
  PlanPage { plans: show_each(db, access.reader(user), now, on_page), number, page_count }
}

// The first few of the user's own plans.
export query own_next(user: User, db: State, now: Now) -> List<ShownPlan> {
  claim if have_trailers(db.plans.entries(), db) { succeeds }
  claim if succeeds { are_right_plans(result, db) }

  var own = timetable.in_order(db).filter(((_, plan)) => plan.journey.driver_id == user.id)
  own.truncate(next_count)
  show_each(db, access.reader(user), now, own)
}

pub data PlanToLog { key id: Text, shown: ShownJourney, looks_logged: Bool }

// The plans that are due to have left, and that the user may log.
export query to_log(user: User, db: State, now: Now) -> List<PlanToLog> {
  claim succeeds and every it in result {
    db.plans.row(it.id) is some(plan)
      and it.looks_logged == reckoning.looks_logged(db, plan.journey)
  }

  actor = access.reader(user)
  timetable.in_order(db)
    .filter(
      ((_, plan)) => plan.journey.departure <= now and actor.may_act_for(plan.journey.driver_id)
    )
    .map(((id, plan)) => PlanToLog {
      id,
      shown: journeys.show(db, plan.journey),
      looks_logged: lookalikes.looks_logged(db, plan.journey),
    })
}

export query one(user: User, db: State, now: Now, id: Text) -> ShownPlan {
  claim succeeds == (db.plans.row(id) is not none)
  claim if succeeds {
    is_forecast_of(id, result.forecast, db) and has_its_lookalikes(result, db)
  }

  claim if succeeds {
    db.plans.row(id) is some(plan)
      and covers_the_fleet(result.forecast, db, id, proposal(plan.journey))
  }

  show(db, access.reader(user), now, id, db.trailers.all().keys())
}

// The forecast for a form that's being filled in. `plan_id` is the plan that it would replace.
export query preview(_user: User, db: State, plan_id: Text?, trip: Proposal) -> Forecast {
  claim succeeds
    and is_right_forecast(result, db, plan_id, trip)
    and covers_the_fleet(result, db, plan_id, trip)

  forecaster.among(db, db.trailers.all().keys(), plan_id, trip)
}

pub data DoubtfulPlan { key id: Text, shown: ShownJourney, looks_logged: Bool, is_past: Bool }

// The earlier plans that the forecast for this train counts, though they may be over. `plan_id` is
// as for `preview`.
export query doubtful(
  _user: User,
  db: State,
  now: Now,
  plan_id: Text?,
  departure: Moment,
  trailer_ids: List<Text>,
) -> List<DoubtfulPlan> {
  claim succeeds and every it in result {
    db.plans.row(it.id) is some(plan)
      and reckoning.is_counted(db, it.id, plan_id, departure, trailer_ids)
      and it.looks_logged == reckoning.looks_logged(db, plan.journey)
      and it.is_past == (plan.journey.arrival <= now)
      and (it.looks_logged or it.is_past)
  }

  claim succeeds and every (id, plan) in db.plans.entries() {
    if reckoning.is_counted(db, id, plan_id, departure, trailer_ids)
        and (reckoning.looks_logged(db, plan.journey) or plan.journey.arrival <= now) {
      any it in result { it.id == id }
    }
  }

  train = Set.of(trailer_ids)
  timetable.in_order(db).filter_map(((id, plan)) => {
    run = plan.journey
    if plan_id == id or run.departure >= departure or not run.trailer_ids.any(it => train.has(it)) {
      return none
    }

    (looks_logged, is_past) = (lookalikes.looks_logged(db, run), stage(run, now) is :awaiting_log)
    if not (looks_logged or is_past) { return none }
    DoubtfulPlan { id, shown: journeys.show(db, run), looks_logged, is_past }
  })
}

// These forecasts cover only each plan's own trailers, and so have no spares.
fn show_each(db: State, actor: Actor, now: Moment, plans: [(Text, Plan)]) -> List<ShownPlan> {
  proved require every (id, plan) in plans { identical(db.plans.row(id), some(plan)) }
  claim if have_trailers(plans, db) { succeeds }
  claim if succeeds { are_right_plans(result, db) }
  claim if succeeds {
    result.size == plans.size and every i in 0..plans.size { result[i].id == plans[i].0 }
  }

  plans.map(((id, plan)) => show(db, actor, now, id, plan.journey.trailer_ids))
}

fn show(db: State, actor: Actor, now: Moment, id: Str, trailer_ids: [Text]) -> ShownPlan {
  claim succeeds == (db.plans.row(id) is not none and all_exist(trailer_ids, db))
  claim if succeeds {
    result.id == id
      and has_its_lookalikes(result, db)
      and db.plans.row(id) is some(plan)
      and is_right_forecast(result.forecast, db, id, proposal(plan.journey))
      and every it in trailer_ids {
        is_covered(it, result.forecast, db, id, proposal(plan.journey))
      }
  }

  plan = access.plan(db, id)
  ShownPlan {
    id,
    shown: journeys.show(db, plan),
    stage: stage(plan, now),
    may_change: actor.may_act_for(plan.driver_id),
    forecast: forecaster.among(db, trailer_ids, id, proposal(plan)),
    lookalikes: lookalikes.of_plan(db, plan),
  }
}

fn stage(plan: Journey, now: Moment) -> Stage {
  if now < plan.departure { return :ahead }
  if now < plan.arrival { :on_the_road } else { :awaiting_log }
}

// ## What the plans have to say, going by the saved rows

spec fn have_trailers(plans: [(Text, Plan)], db: State) -> Bool {
  every (_, plan) in plans { all_exist(plan.journey.trailer_ids, db) }
}

spec fn are_right_plans(plans: [ShownPlan], db: State) -> Bool {
  every shown in plans {
    is_forecast_of(shown.id, shown.forecast, db) and has_its_lookalikes(shown, db)
  }
}

spec fn has_its_lookalikes(shown: ShownPlan, db: State) -> Bool {
  db.plans.row(shown.id) is some(plan)
    and lookalikes.are_lookalikes(shown.lookalikes, db, plan.journey)
}
