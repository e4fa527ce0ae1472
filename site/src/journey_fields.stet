// The fields for a trip, whether it's being logged, corrected or planned.
import editing { Draft }
import ../../share/journey { Journey }
import ../../src/account
import ../../src/journeys { Route, ShownJourney, TrailerChoice }
import ../../src/people
import ./layout { Field }
import ./tick_label { TickLabel, warning }

// `saved` is the trip or the plan that the form began from.
pub view JourneyFields(edit draft: Draft<Journey>, saved: read ShownJourney? = none) {
  live me = Server.account.me()

  fn fill_in(route: Route) {
    @draft.origin.set(route.origin)
    @draft.destination.set(route.destination)
    @draft.km.set(route.km)
  }

  <RecentRoutes on.pick={fill_in(value)}/>
  <div class="pair">
    <Field label="From" value={edit @draft.origin} required/>
    <Field label="To" value={edit @draft.destination} required/>
  </div>
  <div class="pair">
    <Field label="Distance in km" value={edit @draft.km} inputmode="numeric" required/>
    if @me?.may_manage == true { <DriverField draft={edit @draft} saved={saved}/> }
  </div>
  <div class="pair">
    <Field label="Departure" type="datetime-local" value={edit @draft.departure} required/>
    <Field label="Arrival" type="datetime-local" value={edit @draft.arrival} required/>
  </div>
  <small class="muted">
    "Give both times by this device's clock, even if you crossed a border."
  </small>
  <TrailerTicks draft={edit @draft}/>
}

view RecentRoutes(on.pick: Route) {
  live recent = Server.journeys.recent_routes()

  if @recent is some(routes) and not routes.is_empty() {
    <div class="routes" role="group" aria-label="Recent routes">
      <small class="muted">"Recent"</small>
      for i, route in routes key i {
        <button type="button" class="small" on.click={on.pick(route)}>
          "{route.origin} to {route.destination}"
        </button>
      }
    </div>
  }
}

view DriverField(edit draft: Draft<Journey>, saved: read ShownJourney?) {
  live everyone = Server.people.list()

  if @everyone is some(everyone) {
    <div>
      <label>
        "Driver"
        <select value={edit @draft.driver_id} required>
          <option value="">"Choose a driver"</option>

          // They may stay as its driver even if they no longer drive, or have no account.
          if saved is some(shown) {
            <option value={shown.journey.driver_id}>{shown.driver}</option>
          }
          for person in everyone if person.may_drive and person.id != saved?.journey.driver_id {
            <option value={person.id}>{person.name}</option>
          }
        </select>
      </label>
    </div>
  }
}

view TrailerTicks(edit draft: Draft<Journey>) {
  live choices = Server.journeys.trailer_choices()

  fleet = @choices else return

  <fieldset name="trailer_ids">
    <legend>"Trailers"</legend>
    if fleet.is_empty() {
      <p class="empty">"The workshop manager hasn't added any trailers yet."</p>
    }
    <div class="ticks">
      for trailer in fleet if not trailer.is_retired {
        <Tick trailer={trailer} draft={edit @draft}/>
      }
    </div>
    if fleet.any(trailer => trailer.is_retired) {
      <details>
        <summary>"Retired trailers"</summary>
        <div class="ticks">
          for trailer in fleet if trailer.is_retired {
            <Tick trailer={trailer} draft={edit @draft}/>
          }
        </div>
      </details>
    }
  </fieldset>
}

view Tick(trailer: TrailerChoice, edit draft: Draft<Journey>) {
  <label class="tick">
    <input
      type="checkbox"
      aria-label={trailer.number}
      aria-description={warning(trailer)}
      value={trailer.id}
      checked={edit @draft.trailer_ids}
    />
    <TickLabel trailer={trailer}/>
  </label>
}
