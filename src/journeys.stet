// What's common to trips that have been driven and trips that are planned.
import calls
import unicode
import extra/text_order
import server/backend { User }
import ../share/journey { Journey, Place, TripKm, longest_trip }
import ../share/trailer_details { Kind }
import ./account
import ./defects
import ./state { State, Trailer }

// Refuses a journey whose times make no sense, or whose trailers weren't there to be pulled.
pub fn check_is_possible(db: State, run: Journey) {
  claim if succeeds {
    run.departure < run.arrival and run.arrival - run.departure <= longest_trip
  }

  if run.arrival <= run.departure {
    fail calls.invalid("The arrival has to be after the departure.", field: "arrival")
  }

  if run.arrival - run.departure > longest_trip {
    fail calls.invalid("That's over 30 days on the road. Check the dates.", field: "arrival")
  }

  for id in run.trailer_ids {
    trailer =
      db.trailers.get(id) else fail trailer_refusal("One of those trailers isn't in the fleet.")
    if trailer.retired_at is some(retired_at) and retired_at <= run.departure {
      fail trailer_refusal("{trailer.details.number} was retired before this trip.")
    }
  }
}

pub fn trailer_refusal(message: Str) -> calls.CallError {
  calls.invalid(message, field: "trailer_ids")
}

pub fn number_of(db: State, trailer_id: Str) -> Text {
  db.trailers.get(trailer_id)?.details.number else panic("a trailer is never erased")
}

pub data TrailerTag { key id: Text, number: Text }

// A journey, with names in place of its ids.
pub data ShownJourney { journey: Journey, driver: Text, trailers: List<TrailerTag> }

pub fn show(db: State, run: Journey) -> ShownJourney {
  ShownJourney {
    journey: run,
    driver: account.name_of(db, run.driver_id),
    trailers: run.trailer_ids.map(id => tag(db, id)),
  }
}

pub fn tag(db: State, trailer_id: Str) -> TrailerTag {
  TrailerTag { id: trailer_id, number: number_of(db, trailer_id) }
}

// ## What a form offers

pub data TrailerChoice {
  key id: Text,
  number: Text,
  kind: Kind,
  is_retired: Bool,
  is_off_the_road: Bool,
}

pub data Route { origin: Place, destination: Place, km: TripKm }

export query trailer_choices(_user: User, db: State) -> List<TrailerChoice> {
  var choices = db.trailers.all().map(row => {
    Trailer { details, retired_at } = row.value()
    TrailerChoice {
      id: row.key(),
      number: details.number,
      kind: details.kind,
      is_retired: retired_at is not none,
      is_off_the_road: defects.is_off_the_road(db, row.key()),
    }
  })

  text_order.sort_by(edit choices, choice => choice.number)
  choices
}

const routes_offered = 6
const trips_searched = 100

// The routes that were driven last, each with the distance that was last logged for it.
export query recent_routes(_user: User, db: State) -> List<Route> {
  var routes = Map<Text, Route>()
  for row in db.trips.all_by(it => it.arrival).reversed().limit(trips_searched) {
    trip = row.value()
    name = unicode.name_key(trip.journey.route())
    if trip.struck_out is not none or routes.has(name) { continue }
    Journey { origin, destination, km, .. } = trip.journey
    routes[name] = Route { origin, destination, km }
    if routes.size == routes_offered { break }
  }

  routes.values()
}
