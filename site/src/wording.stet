// How distances and times are written on every screen.
import locale

pub fn km(distance: Int) -> Text { "{distance.with_commas()} km" }

pub fn when(moment: Moment) -> Text { locale.date_time(moment) }

pub fn km_to_go(km_left: Int) -> Text {
  if km_left == 0 { return "Due now" }
  if km_left > 0 { "{km(km_left)} to go" } else { "{km(-km_left)} over" }
}
