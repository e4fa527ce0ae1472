// Logging the trips that have been driven, and putting them right.
import calls { Edit, Seen }
import server/backend { Tx, User }
import ../share/journey { Journey, clock_slack, oldest_unconfirmed, unconfirmed_arrival }
import ./access
import ./account
import ./journeys
import ./logbook
import ./reckoning
import ./state { Correction, State, Trip }

// `confirmed_arrival` is the arrival that the person has been asked about, and has said is right.
export mutation log(
  _user: User,
  edit db: State,
  edit tx: Tx,
  run: Journey,
  confirmed_arrival: Moment? = none,
) -> Text {
  claim if succeeds { is_added(run, confirmed_arrival, result, old db, db) }
  claim identical(db.plans, old db.plans)

  add_to_log(edit db, edit tx, run, confirmed_arrival)
}

// `planned_driver` is who had the trip's plan, if there was one.
pub fn add_to_log(
  edit db: State,
  edit tx: Tx,
  run: Journey,
  confirmed_arrival: Moment?,
  planned_driver: Str? = none,
) -> Text {
  claim if succeeds { is_added(run, confirmed_arrival, result, old db, db) }

  // A plan that looks like this trip may be another leg, so it stays.
  claim identical(db.plans, old db.plans)

  access.permit_driver(tx, run.driver_id, present_driver: planned_driver)
  check_is_recent_or_confirmed(run.arrival, confirmed_arrival, tx.now)
  id = tx.new_id()
  check_was_driven(db, tx.now, id, run)
  db.trips.insert(id, Trip { journey: run, logged: state.stamp(tx), confirmed_arrival })
  id
}

// The log has gained this trip, just as it was given, and nothing else.
pub spec fn is_added(
  run: Journey,
  confirmed_arrival: Moment?,
  id: Text,
  before: State,
  after: State,
) -> Bool {
  before.trips.row(id) is none
    and is_saved_alone(run, id, before, after)
    and after.trips.row(id)?.confirmed_arrival == confirmed_arrival
}

spec fn is_saved_alone(run: Journey, id: Text, before: State, after: State) -> Bool {
  after.trips.differs_only_at(before.trips, id)
    and after.trips.row(id) is some(trip)
    and trip.journey == run
    and trip.struck_out is none
}

export mutation correct(
  _user: User,
  edit db: State,
  edit tx: Tx,
  id: Text,
  change: Edit<Journey>,
  confirmed_arrival: Moment? = none,
) -> Journey {
  claim if succeeds { is_saved_alone(result, id, old db, db) }
  claim identical(db.plans, old db.plans)

  // A new arrival doesn't pass on an earlier confirmation.
  claim if succeeds and (old db).trips.row(id)?.journey.arrival != result.arrival {
    db.trips.row(id)?.confirmed_arrival == confirmed_arrival
  }

  var trip = access.writer(tx).trip_to_change(db, id)
  run = change.over(trip.journey)
  if run == trip.journey { return run }

  access.permit_driver(tx, run.driver_id, present_driver: trip.journey.driver_id)
  if run.arrival != trip.journey.arrival {
    check_is_recent_or_confirmed(run.arrival, confirmed_arrival, tx.now)
    trip.confirmed_arrival = confirmed_arrival
  }

  check_was_driven(db, tx.now, id, run)
  trip.corrections.push(Correction { stamp: state.stamp(tx), was: copy trip.journey })
  trip.journey = run
  db.trips.put(id, trip)
  run
}

// For a trip that never happened. It stays in the log, and counts for nothing.
export mutation strike_out(
  _user: User,
  edit db: State,
  edit tx: Tx,
  id: Text,
  seen: Seen<Journey>,
) {
  var trip = access.writer(tx).trip_to_change(db, id)
  seen.check_unchanged(trip.journey)
  trip.struck_out = state.stamp(tx)
  db.trips.put(id, trip)
}

// This comes before the other checks, since a wrong year would explain what they refuse.
fn check_is_recent_or_confirmed(arrival: Moment, confirmed_arrival: Moment?, now: Moment) {
  claim succeeds == (now - arrival <= 14 * 24h or confirmed_arrival == arrival)

  age = now - arrival
  if age <= oldest_unconfirmed or confirmed_arrival == arrival { return }
  days = (age.ms() / 24h.ms()).with_commas()
  fail calls.invalid("That was {days} days ago. Check the date, and its year.", field: "arrival")
    .with_code(unconfirmed_arrival)
}

fn check_was_driven(db: State, now: Moment, id: Str, run: Journey) {
  claim if succeeds { reckoning.is_apart_from_other_trips(db, id, run) }

  journeys.check_is_possible(db, run)
  if run.arrival > now + clock_slack {
    fail calls.invalid("That's in the future. Log a trip once it has arrived.", field: "arrival")
  }

  for trailer_id in run.trailer_ids { check_was_free(db, id, trailer_id, run) }
}

// This is what stops one run from being logged twice, by one driver or by two.
fn check_was_free(db: State, trip_id: Str, trailer_id: Str, run: Journey) {
  claim succeeds == every id: Text {
    id == trip_id or not reckoning.was_using(db, id, trailer_id, run)
  }

  for id in logbook.trips_during(db, trailer_id, run) {
    if id != trip_id {
      fail already_logged(db, trailer_id, logbook.journey_of(db, id))
    }
  }
}

fn already_logged(db: State, trailer_id: Str, other: Journey) -> calls.CallError {
  (number, driver) = (journeys.number_of(db, trailer_id), account.name_of(db, other.driver_id))
  journeys.trailer_refusal(
    "{number} is already logged on {driver}'s trip from {other.route()} at that time. Check the times and trailers of both trips."
  )
}
