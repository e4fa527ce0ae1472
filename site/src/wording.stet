// How distances, times and journeys are written on every screen.
import locale
import ../../src/journeys { ShownJourney }

pub fn km(distance: Int) -> Text { "{distance.with_commas()} km" }

pub fn when(moment: Moment) -> Text { locale.date_time(moment) }

pub fn km_to_go(km_left: Int) -> Text {
  if km_left == 0 { return "Due now" }
  if km_left > 0 { "{km(km_left)} to go" } else { "{km(-km_left)} over" }
}

fn numbers(shown: ShownJourney) -> Text { shown.trailers.map(trailer => trailer.number).join(", ") }

// This goes under the journey's route.
pub fn summary(shown: ShownJourney) -> Text {
  "{when(shown.journey.departure)} · {km(shown.journey.km)} · {shown.driver} · {numbers(shown)}"
}

pub fn in_full(shown: ShownJourney) -> Text {
  run = shown.journey
  "{run.route()} · {km(run.km)} · {shown.driver} · {numbers(shown)} · {when(run.departure)} to {when(run.arrival)}"
}
