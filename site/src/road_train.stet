// A drawing of a truck and the trailers behind it, and the facts of its journey.
import ../../src/journeys { ShownJourney, TrailerTag }
import ./wording { km, when }

// The trailers whose ids are in `flagged` are drawn as needing attention.
pub view RoadTrain(trailers: [TrailerTag], flagged: [Text] = []) {
  <div class="road">
    <Truck/>
    for trailer in trailers {
      <a class="trailer" class.flagged={flagged.has(trailer.id)} href="/trailers/{trailer.id}">
        {trailer.number}
      </a>
    }
  </div>
}

pub view Banner() {
  <div class="road" aria-hidden="true">
    <Truck/>
    for words in ["MILES", "BEHIND", "THE TRUCK"] { <span class="trailer">{words}</span> }
  </div>
}

view Truck() {
  <svg class="truck" viewBox="0 0 100 64" aria-hidden="true">
    <path class="metal" d="M2 32h3v23H2zM63 0h3v46h-3zM5 46h95v6H5z"/>
    <path class="cab" d="M6 48V33q0-5 5-5h19l6-18h25v38z"/>
    <path class="glass" d="M35 28l4.5-14H50v14z"/>
    <circle cx="19" cy="55" r="6"/>
    <circle cx="72" cy="55" r="6"/>
    <circle cx="90" cy="55" r="6"/>
  </svg>
}

pub view JourneyFacts(shown: ShownJourney) {
  <dl class="facts">
    <div><dt>"Distance"</dt><dd>{km(shown.journey.km)}</dd></div>
    <div><dt>"Driver"</dt><dd>{shown.driver}</dd></div>
    <div><dt>"Departure"</dt><dd>{when(shown.journey.departure)}</dd></div>
    <div><dt>"Arrival"</dt><dd>{when(shown.journey.arrival)}</dd></div>
  </dl>
}
