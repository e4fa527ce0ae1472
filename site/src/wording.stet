// How distances, times and journeys are written on every screen.
import locale
import ../../src/journeys { ShownJourney }

pub fn km(distance: Int) -> Text { "{distance.with_commas()} km" }

pub fn when(moment: Moment) -> Text { locale.date_time(moment) }

pub fn km_to_go(km_left: Int) -> Text {
  if km_left == 0 { return "Due now" }
  if km_left > 0 { "{km(km_left)} to go" } else { "{km(-km_left)} over" }
}

pub fn in_full(shown: ShownJourney) -> Text {
  run = shown.journey
  numbers = shown.trailers.map(trailer => trailer.number).join(", ")
  "{run.route()} · {km(run.km)} · {shown.driver} · {numbers} · {when(run.departure)} to {when(run.arrival)}"
}
