// One run of a road train, whether it has been driven or is only planned.

pub const max_trailers = 12
pub const longest_trip = 720h

// How fast a device's clock may be before its "now" is refused as the future.
pub const clock_slack = 5m

// An older arrival may have the wrong month or year, so it has to be confirmed.
pub const oldest_unconfirmed = 14 * 24h

// The code of the refusal that asks for that.
pub const unconfirmed_arrival = "unconfirmed_arrival"

pub type Place = Text
  where not it.is_blank() and it.char_count() <= 60, "Enter a place of up to 60 characters."

pub type TripKm = Int where 1 <= it <= 20_000, "Enter whole kilometres, from 1 to 20,000."

pub type Train = List<Text>
  where 1 <= it.size <= max_trailers and has_no_repeats(it), "Tick from 1 to 12 different trailers."

pub data Journey {
  driver_id: Text,
  origin: Place,
  destination: Place,
  km: TripKm,
  departure: Moment,
  arrival: Moment,
  trailer_ids: Train,
}

pub fn has_no_repeats(ids: [Text]) -> Bool { ids.all(id => ids.count(other => other == id) == 1) }

pub fn Journey.route(self) -> Text { "{@origin.trim()} to {@destination.trim()}" }

// Times that only touch don't overlap, since a trailer can be handed straight on.
pub fn Journey.overlaps(self, departure: Moment, arrival: Moment) -> Bool {
  @departure < arrival and departure < @arrival
}
