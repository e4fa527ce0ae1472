// Logging a trip, and correcting one.
import editing { Draft }
import router
import widgets/toasts
import ../../share/journey { Journey }
import ../../src/account { Me }
import ../../src/trip_log
import ../../src/trips
import ./journey_fields { JourneyFields }
import ./shell { Shell }

view LogTripScreen() at "/trips/new" in Shell {
  live me = await Server.account.me()

  <title>"Log a trip"</title>
  <div class="form-page stack">
    <h1>"Log a trip"</h1>
    if @me.may_drive {
      <NewTripForm me={@me}/>
    } else {
      <p class="alert">"Only drivers and the workshop manager can log trips."</p>
    }
  </div>
}

// The times start blank. A default of "now" would put a trip that's entered late on the wrong side
// of a service.
view NewTripForm(me: Me) {
  var draft =
    Draft<Journey>.blank().preset((edit new) => if not me.may_manage { new.driver_id.set(me.id) })

  <form
    class="card"
    edits={edit @draft}
    key={1}
    on.submit={
      _ = await Server.trips.log(form)
      form.reset()
      toasts.show("The trip is in the log.", kind: :success)
      router.push("/trips")
    }
  >
    <JourneyFields draft={edit @draft}/>
    <footer>
      <button type="button" on.click={router.push("/trips")}>"Cancel"</button>
      <button class="primary">"Log trip"</button>
    </footer>
  </form>
}

view CorrectTripScreen(id: Text) at "/trips/{id}/correct" in Shell {
  live trip = await Server.trip_log.one(id)

  <title>"Correct a trip"</title>
  <div class="form-page stack">
    <h1>"Correct a trip"</h1>
    if @trip.may_change {
      <CorrectionForm id={id} saved={@trip.shown.journey}/>
    } else if @trip.struck_out is not none {
      <p class="alert">"This trip has been struck out."</p>
    } else {
      <p class="alert">"Only its driver or the workshop manager can change a trip."</p>
    }
  </div>
}

view CorrectionForm(id: Text, saved: Journey) {
  var draft = Draft.of(saved)

  <form
    class="card"
    edits={edit @draft}
    key={id}
    on.submit={
      await Server.trips.correct(id, form)
      router.push("/trips/{id}")
    }
  >
    <JourneyFields draft={edit @draft}/>
    <footer>
      <button type="button" on.click={router.push("/trips/{id}")}>"Cancel"</button>
      <button class="primary">"Save correction"</button>
    </footer>
  </form>
}
