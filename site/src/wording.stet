// How distances and times are written on every screen.
import locale

pub fn km(distance: Int) -> Text { "{distance.with_commas()} km" }

pub fn when(moment: Moment) -> Text { locale.date_time(moment) }
