// One planned trip and its forecast, where a trailer can be swapped for a spare.
import calls
import icons { Icon }
import router
import widgets/dialog
import widgets/menus { Menu, MenuItem }
import ../../src/forecast { Outlook }
import ../../src/outlooks { ShownPlan }
import ../../src/plans
import ./doubtful_plans { DoubtfulPlans, Lookalikes }
import ./forecast_views { OutlookCard, Spares, freshest_first }
import ./plan_tile { PlannedTrain, has_trailer_off_the_road }
import ./road_train { JourneyFacts }
import ./shell { Shell }

view PlanScreen(id: Text) at "/plans/{id}" in Shell {
  live plan = await Server.outlooks.one(id)

  <title>{@plan.shown.journey.route()}</title>
  <header>
    <hgroup><h1>{@plan.shown.journey.route()}</h1><p>"Planned trip"</p></hgroup>
    if @plan.may_change { <PlanButtons plan={@plan}/> }
  </header>
  if has_trailer_off_the_road(@plan) {
    <p class="alert danger">
      <span>
        <b>"Trailer off the road"</b>". Its unsafe defect is named below."
      </span>
    </p>
  }
  <Lookalikes trips={@plan.lookalikes}/>
  if @plan.stage is :awaiting_log and @plan.lookalikes.is_empty() {
    <p class="alert warning">
      "This trip should have arrived. Its distance isn't on the trailers until it's logged."
    </p>
  }
  <PlannedTrain plan={@plan}/>
  <JourneyFacts shown={@plan.shown}/>
  <div class="with-aside">
    <section class="stack">
      <h2>"On the road"</h2>
      <DoubtfulPlans
        plan_id={id}
        departure={@plan.shown.journey.departure}
        trailer_ids={@plan.shown.journey.trailer_ids}
      />
      <ul class="tiles single">
        for outlook in @plan.forecast.train key outlook.trailer.id {
          <OutlookCard outlook={outlook} trip_km={@plan.forecast.km}>
            if @plan.may_change { <SwapMenu plan={@plan} outlook={outlook}/> }
          </OutlookCard>
        }
      </ul>
    </section>
    <section class="stack">
      <h2>"Spares that would make it"</h2>
      <Spares forecast={@plan.forecast}/>
    </section>
  </div>
}

view PlanButtons(plan: ShownPlan) {
  live decision = calls.deciding_on(plan.shown.journey)

  <button
    class="ghost"
    on.click={
      if await dialog.confirm(
        "Cancel this plan?",
        accept: "Cancel it",
        decline: "Keep it",
        is_destructive: true,
      ) {
        await Server.plans.cancel(plan.id, @decision.seen)
        router.replace("/plans")
      }
    }
  >
    "Cancel plan"
  </button>
  <a class="button" href="/plans/{plan.id}/edit">"Change"</a>
  <a class="button primary" href="/plans/{plan.id}/log">"Log as driven"</a>
}

// Spares of the same kind come first, since they can carry the same load.
view SwapMenu(plan: ShownPlan, outlook: Outlook) {
  live decision = calls.deciding_on(plan.shown.journey)
  live spares = freshest_first(plan.forecast.spares).sorted_by(spare => spare.kind != outlook.kind)

  if not @spares.is_empty() {
    <Menu class="small" aria-label="Swap {outlook.trailer.number}">
      view label() { <Icon name={icons.arrow_left_right}/>"Swap" }
      for spare in @spares key spare.trailer.id {
        <MenuItem
          on.click={
            await Server.plans.swap(plan.id, @decision.seen, outlook.trailer.id, spare.trailer.id)
          }
        >
          "{spare.trailer.number} · {spare.kind.label}"
        </MenuItem>
      }
    </Menu>
  }
}
