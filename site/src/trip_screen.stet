// One trip, with what has been done to it since it was logged.
import calls
import widgets/dialog
import ../../share/journey { Journey }
import ../../src/journeys { TrailerTag }
import ../../src/trip_log { ShownTrip }
import ../../src/trips
import ./defect_forms { ReportButton }
import ./road_train { JourneyFacts, RoadTrain }
import ./shell { Shell }
import ./wording { in_full, km, when }

view TripScreen(id: Text) at "/trips/{id}" in Shell {
  live trip = await Server.trip_log.one(id)
  live run = @trip.shown.journey

  <title>{@run.route()}</title>
  <header>
    <h1 class.struck-out={@trip.struck_out is not none}>{@run.route()}</h1>
    if @trip.may_change {
      <StrikeOutButton id={id} run={@run}/>
      <a class="button primary" href="/trips/{id}/correct">"Correct"</a>
    }
  </header>
  if @trip.struck_out is some(struck) {
    <p class="alert warning">
      "{struck.name} struck this trip out on {when(struck.at)}, so it adds no distance."
    </p>
  }
  <RoadTrain trailers={@trip.shown.trailers}/>
  <JourneyFacts shown={@trip.shown}/>
  <ReportButtons trailers={@trip.shown.trailers}/>
  <Changes trip={@trip}/>
}

view ReportButtons(trailers: [TrailerTag]) {
  live choices = Server.journeys.trailer_choices()

  fleet = @choices else return

  <div class="row">
    for trailer in trailers if fleet.any(it => it.id == trailer.id and not it.is_retired) {
      <ReportButton trailer={trailer} label="Report a defect on {trailer.number}"/>
    }
  </div>
}

view StrikeOutButton(id: Text, run: Journey) {
  live decision = calls.deciding_on(run)

  <button
    on.click={
      detail = "Its {km(run.km)} will come off each of its trailers. This can't be undone."
      if await dialog.confirm(
        "Strike out this trip?",
        detail: detail,
        accept: "Strike it out",
        is_destructive: true,
      ) {
        await Server.trips.strike_out(id, @decision.seen)
      }
    }
  >
    "Strike out"
  </button>
}

view Changes(trip: ShownTrip) {
  <section>
    <h2>"Record"</h2>
    <ol class="list">
      <li>"{trip.logged.name} logged it on {when(trip.logged.at)}."</li>
      for i, correction in trip.corrections key i {
        <li>
          <div>
            "{correction.signature.name} corrected it on {when(correction.signature.at)}."
            <small>"It had said: {in_full(correction.was)}"</small>
          </div>
        </li>
      }
    </ol>
  </section>
}
