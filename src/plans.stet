// Planning a trip, changing the plan, and logging it once it has been driven.
import calls { Edit, Seen }
import server/backend { Tx, User }
import ../share/journey { Journey }
import ./access
import ./account
import ./defects
import ./forecast
import ./forecast_spec
import ./forecaster
import ./journeys
import ./reckoning
import ./state { Plan, State }
import ./trips

export mutation add(_user: User, edit db: State, edit tx: Tx, run: Journey) -> Text {
  access.permit_driver(tx, run.driver_id)
  id = tx.new_id()
  check_can_be_booked(db, id, run)
  check_are_on_the_road(db, run.trailer_ids)
  check_is_ahead(run, tx.now)
  db.plans.insert(id, Plan { journey: run })
  id
}

export mutation update(
  _user: User,
  edit db: State,
  edit tx: Tx,
  id: Text,
  change: Edit<Journey>,
) -> Journey {
  claim if succeeds and (old db).plans.row(id) is some(was) {
    db.plans.row(id)?.journey == result and every it in result.trailer_ids {
      was.journey.trailer_ids.has(it) or not reckoning.is_off_the_road(db, it)
    }
  }

  saved = access.writer(tx).plan_to_change(db, id)
  run = change.over(saved)
  access.permit_driver(tx, run.driver_id, present_driver: saved.driver_id)
  check_can_be_booked(db, id, run)
  check_are_on_the_road(db, run.trailer_ids.filter(it => not saved.trailer_ids.has(it)))
  if run.arrival != saved.arrival { check_is_ahead(run, tx.now) }
  db.plans.put(id, Plan { journey: run })
  run
}

export mutation swap(
  _user: User,
  edit db: State,
  edit tx: Tx,
  id: Text,
  seen: Seen<Journey>,
  trailer_id: Text,
  spare_id: Text,
) {
  claim if succeeds {
    (old db).plans.row(id) is some(was)
      and forecast_spec.is_spare(old db, spare_id, id, forecast.proposal(was.journey))
  }

  // It's that spare which goes in, and the rest of the plan stays as it was.
  claim if succeeds {
    db.plans.row(id) is some(plan)
      and (old db).plans.row(id)?.journey == seen.value
      and plan.journey == Journey { ..seen.value, trailer_ids: plan.journey.trailer_ids }
      and plan.journey.trailer_ids.size == seen.value.trailer_ids.size
      and every i, was in seen.value.trailer_ids {
        plan.journey.trailer_ids[i] == if was == trailer_id { spare_id } else { was }
      }
  }

  claim if succeeds { not reckoning.is_off_the_road(db, spare_id) }

  saved = access.writer(tx).plan_to_change(db, id)
  seen.check_unchanged(saved)
  if not saved.trailer_ids.has(trailer_id) {
    fail calls.invalid("That trailer isn't on this trip.")
  }

  if not forecaster.is_offered(db, spare_id, id, saved) {
    fail calls.invalid("{journeys.number_of(db, spare_id)} is no longer a spare for this trip.")
  }

  trailer_ids = saved.trailer_ids.map(it => if it == trailer_id { spare_id } else { it })
  run = Journey { ..saved, trailer_ids }
  check_can_be_booked(db, id, run)
  db.plans.put(id, Plan { journey: run })
}

export mutation cancel(_user: User, edit db: State, edit tx: Tx, id: Text, seen: Seen<Journey>) {
  seen.check_unchanged(access.writer(tx).plan_to_change(db, id))
  db.plans.remove(id)
}

// `run` is the trip as it really went. The plan goes in the same change, so that its distance is
// never counted as both planned and driven.
export mutation log_as_driven(
  _user: User,
  edit db: State,
  edit tx: Tx,
  id: Text,
  seen: Seen<Journey>,
  run: Journey,
  confirmed_arrival: Moment? = none,
) -> Text {
  claim if succeeds {
    trips.is_added(run, confirmed_arrival, result, old db, db) and db.plans.row(id) is none
  }

  claim if succeeds { (old db).plans.row(id)?.journey == seen.value }

  planned = access.writer(tx).plan_to_change(db, id)
  seen.check_unchanged(planned)
  db.plans.remove(id)
  trips.add_to_log(edit db, edit tx, run, confirmed_arrival, planned_driver: planned.driver_id)
}

fn check_is_ahead(run: Journey, now: Moment) {
  if run.arrival <= now {
    fail calls.invalid(
      "That time has passed. If the trip has been driven, log it instead.",
      field: "arrival",
    )
  }
}

// This is for the trailers that a plan would gain, since it keeps any that it already has.
fn check_are_on_the_road(db: State, trailer_ids: [Text]) {
  claim succeeds == every id in trailer_ids { not reckoning.is_off_the_road(db, id) }

  for id in trailer_ids {
    if defects.unsafe_fault(db, id) is some(fault) {
      fail journeys.trailer_refusal(
        "{journeys.number_of(db, id)} is off the road for “{fault.trim()}”."
      )
    }
  }
}

fn check_can_be_booked(db: State, id: Str, run: Journey) {
  claim if succeeds { reckoning.can_be_booked(db, id, run) }

  journeys.check_is_possible(db, run)
  for row in db.plans.all() {
    invariant every other_id: Text {
      if other_id != id
          and db.plans.row(other_id) is some(plan)
          and not _rest.rows_left().has(other_id) {
        reckoning.are_apart(run, plan.journey)
      }
    }

    other = row.value().journey
    if row.key() == id or not other.overlaps(run.departure, run.arrival) { continue }
    taken_id = run.trailer_ids.first_where(it => other.trailer_ids.has(it)) else continue
    (number, driver) = (journeys.number_of(db, taken_id), account.name_of(db, other.driver_id))
    fail journeys.trailer_refusal(
      "{number} is booked on {driver}'s trip from {other.route()} at that time."
    )
  }

  for trailer_id in run.trailer_ids {
    trailer = access.trailer(db, trailer_id)
    if trailer.retired_at is not none {
      fail journeys.trailer_refusal("{trailer.details.number} has been retired.")
    }
  }
}
