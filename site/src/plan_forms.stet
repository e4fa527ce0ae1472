// Planning a trip and changing a plan, beside a forecast that follows what's typed.
import calls
import editing { Draft }
import router
import ../../share/journey { Journey }
import ../../src/account { Me }
import ../../src/forecast { Proposal }
import ../../src/journeys { ShownJourney }
import ../../src/outlooks
import ../../src/plans
import ./doubtful_plans { DoubtfulPlans }
import ./forecast_views { OutlookCard, Spares }
import ./journey_fields { JourneyFields }
import ./shell { Shell }

view NewPlanScreen() at "/plans/new" in Shell {
  live me = await Server.account.me()

  <title>"Plan a trip"</title>
  <h1>"Plan a trip"</h1>
  if @me.may_drive {
    <NewPlanForm me={@me}/>
  } else {
    <p class="alert">"Only drivers and the workshop manager can plan trips."</p>
  }
}

view NewPlanForm(me: Me) {
  var draft =
    Draft<Journey>.blank().preset((edit new) => if not me.may_manage { new.driver_id.set(me.id) })

  <div class="with-aside">
    <form
      class="card"
      edits={edit @draft}
      key={1}
      on.submit={
        id = await Server.plans.add(form)
        form.reset()
        router.push("/plans/{id}")
      }
    >
      <JourneyFields draft={edit @draft}/>
      <footer>
        <button type="button" on.click={router.push("/plans")}>"Cancel"</button>
        <button class="primary">"Save plan"</button>
      </footer>
    </form>
    <Preview plan_id={none} trip={proposal(@draft)}/>
  </div>
}

view EditPlanScreen(id: Text) at "/plans/{id}/edit" in Shell {
  live plan = await Server.outlooks.one(id)

  <title>"Change a plan"</title>
  <h1>"Change a plan"</h1>
  if @plan.may_change {
    <EditPlanForm id={id} saved={@plan.shown}/>
  } else {
    <p class="alert">"Only its driver or the workshop manager can change a planned trip."</p>
  }
}

view EditPlanForm(id: Text, saved: ShownJourney) {
  var draft = Draft.of(saved.journey)

  <div class="with-aside">
    <form
      class="card"
      edits={edit @draft}
      key={id}
      on.submit={
        await Server.plans.update(id, form)
        router.push("/plans/{id}")
      }
    >
      <JourneyFields draft={edit @draft} saved={saved}/>
      <footer>
        <button type="button" on.click={router.push("/plans/{id}")}>"Cancel"</button>
        <button class="primary">"Save plan"</button>
      </footer>
    </form>
    <Preview plan_id={id} trip={proposal(@draft)}/>
  </div>
}

// This is none until enough has been typed for a forecast.
fn proposal(draft: Draft<Journey>) -> Proposal? {
  (departure, arrival) = (try draft.departure.value(), try draft.arrival.value())
  if arrival <= departure { return none }
  trailer_ids = draft.trailer_ids.filter_map(id => id.value())
  Proposal { km: try draft.km.value(), departure, arrival, trailer_ids }
}

view Preview(plan_id: Text?, trip: Proposal?) {
  <aside class="stack" aria-label="Forecast">
    if trip is some(typed) {
      <LiveForecast plan_id={plan_id} trip={typed}/>
    } else {
      <h2>"On the road"</h2>
      <p class="empty">
        "Enter the distance and both times to see what would fall due, and which trailers would make it."
      </p>
    }
  </aside>
}

view LiveForecast(plan_id: Text?, trip: Proposal) {
  live latest = Server.outlooks.preview(plan_id, trip)
  live kept = calls.keep_previous(@latest)

  found = @kept.value else return

  <div class="stack" class.stale={@kept.is_stale}>
    if not found.train.is_empty() { <h2>"On the road"</h2> }
    <DoubtfulPlans plan_id={plan_id} departure={trip.departure} trailer_ids={trip.trailer_ids}/>
    <ul class="tiles single">
      for outlook in found.train key outlook.trailer.id {
        <OutlookCard outlook={outlook} trip_km={found.km}/>
      }
    </ul>
    <h2>"Spares that would make it"</h2>
    <Spares forecast={found}/>
  </div>
}
