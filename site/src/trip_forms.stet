// Logging a trip, and correcting one.
import calls
import editing { Draft }
import router
import widgets/toasts
import ../../share/journey { Journey }
import ../../src/account { Me }
import ../../src/journeys { ShownJourney }
import ../../src/outlooks { PlanToLog }
import ../../src/trip_log
import ./doubtful_plans { Lookalikes, LooksLogged }
import ./journey_fields { JourneyFields }
import ./shell { Shell }
import ./trip_saver { ArrivalQuestion, trip_saver }
import ./wording { in_full }

view LogTripScreen() at "/trips/new" in Shell {
  live me = await Server.account.me()
  live waiting = await Server.outlooks.to_log()

  <title>"Log a trip"</title>
  <div class="form-page stack">
    <h1>"Log a trip"</h1>
    if @me.may_drive {
      <NewTripForm me={@me} waiting={@waiting}/>
    } else {
      <p class="alert">"Only drivers and the workshop manager can log trips."</p>
    }
  </div>
}

// A planned trip that's logged afresh would go on counting in the forecasts, so this offers the
// plans that it could be. The user's own come first, and others' once what's typed points to them.
view NewTripForm(me: Me, waiting: [PlanToLog]) {
  var draft =
    Draft<Journey>.blank().preset((edit new) => if not me.may_manage { new.driver_id.set(me.id) })
  live saver = trip_saver(@draft)

  for plan in waiting if plan.shown.journey.driver_id == me.id {
    <PlanOffer plan={plan} whose="your"/>
  }
  <form
    class="card"
    edits={edit @draft}
    key={1}
    on.submit={
      if not await @saver.log(@saver.close_question(), form) { return }
      form.reset()
      show_log()
    }
  >
    <JourneyFields draft={edit @draft}/>
    for plan in waiting {
      planned = plan.shown.journey
      if planned.driver_id != me.id and could_be(@draft, planned) {
        <PlanOffer plan={plan} whose="{plan.shown.driver}'s"/>
      }
    }
    <LogButtons/>
    <ArrivalQuestion saver={@saver}/>
  </form>
}

fn could_be(draft: Draft<Journey>, planned: Journey) -> Bool {
  draft.driver_id.text() == planned.driver_id
    or draft.trailer_ids.any(id => planned.trailer_ids.has(id.text()))
}

view PlanOffer(plan: PlanToLog, whose: Str) {
  <p class="alert">
    <span>
      "Is it {whose} planned trip from {plan.shown.journey.route()}? "
      <a href="/plans/{plan.id}/log">"Log it from the plan"</a>
      if plan.looks_logged { " " <LooksLogged/> }
    </span>
  </p>
}

view LogPlanScreen(id: Text) at "/plans/{id}/log" in Shell {
  live plan = await Server.outlooks.one(id)

  <title>"Log a planned trip"</title>
  <div class="form-page stack">
    <hgroup>
      <h1>"Log a planned trip"</h1>
      <p>"Say when it really left and arrived, and change whatever didn't go to plan."</p>
    </hgroup>
    <Lookalikes trips={@plan.lookalikes}/>
    if @plan.may_change {
      <PlannedTripForm id={id} planned={@plan.shown}/>
    } else {
      <p class="alert">"Only its driver or the workshop manager can log this trip."</p>
    }
  </div>
}

// The times start blank. A default of now, or of the plan's, could put the trip on the wrong side
// of a service without anyone noticing.
fn start_from(edit draft: Draft<Journey>, planned: Journey) {
  draft.driver_id.set(planned.driver_id)
  draft.origin.set(planned.origin)
  draft.destination.set(planned.destination)
  draft.km.set(planned.km)
  draft.trailer_ids.set(planned.trailer_ids)
}

view PlannedTripForm(id: Text, planned: ShownJourney) {
  var draft = Draft<Journey>.blank().preset((edit new) => start_from(edit new, planned.journey))
  live saver = trip_saver(@draft)
  live decision = calls.deciding_on(planned.journey)

  // The fields stop following the plan once they've been typed in, but this doesn't.
  <p class="alert">"The plan says: {in_full(planned)}"</p>
  <form
    class="card"
    edits={edit @draft}
    key={id}
    on.submit={
      if not await @saver.log_plan(@saver.close_question(), id, @decision.seen, form) { return }
      form.reset()
      show_log()
    }
  >
    <JourneyFields draft={edit @draft} saved={planned}/>
    <LogButtons/>
    <ArrivalQuestion saver={@saver}/>
  </form>
}

view LogButtons() {
  <footer>
    <button type="button" on.click={router.push("/trips")}>"Cancel"</button>
    <button class="primary">"Log trip"</button>
  </footer>
}

fn show_log() {
  toasts.show("The trip is in the log.", kind: :success)
  router.push("/trips")
}

view CorrectTripScreen(id: Text) at "/trips/{id}/correct" in Shell {
  live trip = await Server.trip_log.one(id)

  <title>"Correct a trip"</title>
  <div class="form-page stack">
    <h1>"Correct a trip"</h1>
    if @trip.may_change {
      <CorrectionForm id={id} saved={@trip.shown}/>
    } else if @trip.struck_out is not none {
      <p class="alert">"This trip has been struck out."</p>
    } else {
      <p class="alert">"Only its driver or the workshop manager can change a trip."</p>
    }
  </div>
}

view CorrectionForm(id: Text, saved: ShownJourney) {
  var draft = Draft.of(saved.journey)
  live saver = trip_saver(@draft)

  <form
    class="card"
    edits={edit @draft}
    key={id}
    on.submit={
      if not await @saver.correct(@saver.close_question(), id, form) { return }
      router.push("/trips/{id}")
    }
  >
    <JourneyFields draft={edit @draft} saved={saved}/>
    <footer>
      <button type="button" on.click={router.push("/trips/{id}")}>"Cancel"</button>
      <button class="primary">"Save correction"</button>
    </footer>
    <ArrivalQuestion saver={@saver}/>
  </form>
}
