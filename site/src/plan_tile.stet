// A planned trip as a card, with its forecast in a few words.
import ../../src/outlooks { ShownPlan }
import ./doubtful_plans { LooksLogged }
import ./road_train { RoadTrain }
import ./wording { km, when }

pub view PlanTile(plan: ShownPlan) {
  run = plan.shown.journey
  due_count = plan.forecast.train.sum(outlook => outlook.falling_due.size)

  <li class="card plan">
    <div>
      <h3><a href="/plans/{plan.id}">{run.route()}</a></h3>
      <p class="muted">"{when(run.departure)} · {km(run.km)} · {plan.shown.driver}"</p>
    </div>
    <PlannedTrain plan={plan}/>
    <div class="row">
      if has_trailer_off_the_road(plan) { <span class="badge danger">"Trailer off the road"</span> }
      if due_count == 0 {
        <span class="badge" class.success={not has_trailer_off_the_road(plan)}>
          "No job falls due"
        </span>
      } else {
        <span class="badge danger">{due_count.with_noun("job falls due", "jobs fall due")}</span>
      }
      if plan.stage is :on_the_road { <span class="badge">"Due to have left"</span> }
      if plan.stage is :awaiting_log { <span class="badge warning">"Waiting to be logged"</span> }
      if not plan.lookalikes.is_empty() { <LooksLogged/> }
    </div>
  </li>
}

pub fn has_trailer_off_the_road(plan: ShownPlan) -> Bool {
  plan.forecast.train.any(outlook => outlook.is_off_the_road)
}

pub view PlannedTrain(plan: ShownPlan) {
  troubled = plan.forecast.train.filter(
    outlook => outlook.is_off_the_road or not outlook.falling_due.is_empty()
  )

  <RoadTrain trailers={plan.shown.trailers} flagged={troubled.map(outlook => outlook.trailer.id)}/>
}
