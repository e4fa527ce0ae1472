// The planned trips as they're shown, each with its forecast.
import extra/text_order
import server/backend { Now, User }
import ../share/journey { Journey }
import ./access
import ./access { Actor }
import ./forecast
import ./forecast { Candidate, Forecast, JobWear, Proposal }
import ./journeys
import ./journeys { ShownJourney }
import ./state { State }
import ./upkeep
import ./upkeep { JobStatus }

pub type Stage = ahead | on_the_road | awaiting_log

pub data ShownPlan {
  key id: Text,
  shown: ShownJourney,
  stage: Stage,
  may_change: Bool,
  forecast: Forecast,
}

// These forecasts cover only each plan's own trailers, and so have no spares.
export query list(user: User, db: State, now: Now) -> List<ShownPlan> {
  plans_in_order(db).map((id, plan) => show(db, access.reader(user), now, id, plan.trailer_ids))
}

export query one(user: User, db: State, now: Now, id: Text) -> ShownPlan {
  show(db, access.reader(user), now, id, db.trailers.all().keys())
}

// The forecast for a form that's being filled in. `plan_id` is the plan that it would replace.
export query preview(_user: User, db: State, plan_id: Text?, trip: Proposal) -> Forecast {
  forecast_among(db, db.trailers.all().keys(), plan_id, trip)
}

// The plans by id, with the next to leave first.
pub fn plans_in_order(db: State) -> Map<Text, Journey> {
  in_order = db.plans.all().to_list().sorted_by(((_, plan)) => plan.journey.departure)
  Map.of(in_order, ((id, plan)) => (id, plan.journey))
}

fn show(db: State, actor: Actor, now: Moment, id: Str, trailer_ids: [Text]) -> ShownPlan {
  plan = access.plan(db, id)
  ShownPlan {
    id,
    shown: journeys.show(db, plan),
    stage: stage(plan, now),
    may_change: actor.may_act_for(plan.driver_id),
    forecast: forecast_among(db, trailer_ids, id, proposal(plan)),
  }
}

fn stage(plan: Journey, now: Moment) -> Stage {
  if now < plan.departure { return :ahead }
  if now < plan.arrival { :on_the_road } else { :awaiting_log }
}

pub fn proposal(plan: Journey) -> Proposal {
  Journey { km, departure, arrival, trailer_ids, .. } = plan
  Proposal { km, departure, arrival, trailer_ids }
}

pub fn forecast_among(db: State, trailer_ids: [Text], plan_id: Str?, trip: Proposal) -> Forecast {
  var fleet = trailer_ids.map(id => candidate(db, id))
  text_order.sort_by(edit fleet, it => it.trailer.number)
  var others = plans_in_order(db)
  others.retain((id, _) => plan_id != id)
  forecast.forecast(fleet, others.values(), trip)
}

fn candidate(db: State, id: Str) -> Candidate {
  trailer = access.trailer(db, id)
  Candidate {
    trailer: journeys.tag(db, id),
    kind: trailer.details.kind,
    is_retired: trailer.retired_at is not none,
    jobs: upkeep.jobs_of(db, id).map(job_wear),
  }
}

pub fn job_wear(status: JobStatus) -> JobWear {
  JobStatus { id, job, start, wear } = status
  JobWear {
    id,
    title: job.schedule.title,
    last_done: start.at,
    wear,
    is_claimed: job.claimed is not none,
  }
}
