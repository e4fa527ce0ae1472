// Finds the plans that may have been driven and then logged afresh, and so be counted twice. That's
// only a guess, so nothing is saved, and no figure depends on it.
import ../share/journey { Journey }
import ./journeys
import ./journeys { ShownJourney }
import ./logbook
import ./reckoning
import ./state { State }

pub fn looks_logged(db: State, plan: Journey) -> Bool {
  claim result == reckoning.looks_logged(db, plan)

  not lookalike_ids(db, plan).is_empty()
}

// A logged trip that may be the plan's.
pub data Lookalike { key id: Text, shown: ShownJourney }

pub fn of_plan(db: State, plan: Journey) -> List<Lookalike> {
  claim are_lookalikes(result, db, plan)

  lookalike_ids(db, plan)
    .map(id => Lookalike { id, shown: journeys.show(db, logbook.journey_of(db, id)) })
    .sorted_by(trip => trip.shown.journey.arrival)
}

pub spec fn are_lookalikes(shown: [Lookalike], db: State, plan: Journey) -> Bool {
  opaque
  every id: Text {
    (any trip in shown { trip.id == id }) == reckoning.looks_like(db, id, plan)
  }
}

fn lookalike_ids(db: State, plan: Journey) -> List<Text> {
  claim every id: Text { result.has(id) == reckoning.looks_like(db, id, plan) }

  var found = List<Text>()
  for trailer_id in plan.trailer_ids {
    found.append(logbook.trips_during(db, trailer_id, plan).filter(id => not found.has(id)))
  }

  found
}
