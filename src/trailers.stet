// The fleet's trailers.
import calls { Edit }
import fields
import unicode
import extra/text_order
import server/backend { Tx, User }
import ../share/schedule { Urgency }
import ../share/trailer_details { Condition, Kind, TrailerDetails }
import ./access
import ./defects
import ./distance
import ./logbook
import ./reckoning
import ./state { State, Trailer }
import ./upkeep
import ./work

// This is flat so that the page's table can sort and filter by each field.
pub data ListedTrailer {
  key id: Text,
  number: Text,
  kind: Kind,
  description: Text,
  total_km: Int,
  condition: Condition,
  is_off_the_road: Bool,  // A retired trailer's condition doesn't say this.
  next_job: Text,
  km_to_next_job: Int?,
}

pub ListedTrailer is fields.Fields

spec fn is_right_listing(shown: ListedTrailer, db: State) -> Bool {
  opaque
  shown.total_km == reckoning.odometer(db, shown.id)
    and shown.is_off_the_road == reckoning.is_off_the_road(db, shown.id)
    and if db.trailers.row(shown.id)?.retired_at is none {
      shows_nearest_job(shown, db) and (shown.condition == :off_the_road) == shown.is_off_the_road
    }
}

// No job has less distance left than the figure that's shown, and that's one job's own figure.
spec fn shows_nearest_job(shown: ListedTrailer, db: State) -> Bool {
  (every id: Text {
    if db.jobs.row(id) is some(job) and job.trailer_id == shown.id {
      shown.km_to_next_job is some(nearest) and nearest <= reckoning.km_left(db, id, job)
    }
  })
    and if shown.km_to_next_job is some(nearest) {
      any id: Text {
        db.jobs.row(id) is some(job)
          and job.trailer_id == shown.id
          and nearest == reckoning.km_left(db, id, job)
      }
    }
}

export query list(_user: User, db: State) -> List<ListedTrailer> {
  claim succeeds and every (id, _) in db.trailers.entries() {
    any trailer in result { trailer.id == id }
  }

  claim succeeds and every trailer in result { is_right_listing(trailer, db) }

  var fleet = db.trailers.all().to_list().map(((id, trailer)) => listed(db, id, trailer))
  text_order.sort_by(edit fleet, trailer => trailer.number)
  fleet.sorted_by(trailer => trailer.condition is :retired)
}

fn listed(db: State, id: Str, trailer: Trailer) -> ListedTrailer {
  claim if db.trailers.row(id) == trailer { result.id == id and is_right_listing(result, db) }

  is_retired = trailer.retired_at is not none
  is_off_the_road = defects.is_off_the_road(db, id)
  statuses = upkeep.jobs_of(db, id)
  urgencies = statuses.map(status => status.wear.urgency())
  next = if is_retired { none } else { statuses.first() }
  ListedTrailer {
    id,
    number: trailer.details.number,
    kind: trailer.details.kind,
    description: trailer.details.description,
    total_km: total_km(db, id, trailer),
    condition: condition(is_retired, is_off_the_road, urgencies.min_by(urgency => Int(urgency))),
    is_off_the_road,
    next_job: next?.job.schedule.title else "",
    km_to_next_job: next?.wear.km_left(),
  }
}

table condition(is_retired: Bool, is_off_the_road: Bool, worst: Urgency?) -> Condition {
  true  | _     | _           => :retired
  false | true  | _           => :off_the_road
  false | false | none        => :no_jobs
  false | false | some(:due)  => :due
  false | false | some(:soon) => :soon
  false | false | some(:fine) => :fine
}

fn total_km(db: State, id: Str, trailer: Trailer) -> Int {
  claim result == trailer.details.starting_km + reckoning.km_logged(db.trips.entries(), id)

  trailer.details.starting_km + distance.total_km(logbook.legs_of(db, id))
}

pub data ShownTrailer {
  details: TrailerDetails,
  total_km: Int,
  retired_at: Moment?,
  is_off_the_road: Bool,
}

export query one(_user: User, db: State, id: Text) -> ShownTrailer {
  claim succeeds == (db.trailers.row(id) is not none)
  claim if succeeds { result.total_km == reckoning.odometer(db, id) }
  claim if succeeds { result.is_off_the_road == reckoning.is_off_the_road(db, id) }

  trailer = access.trailer(db, id)
  ShownTrailer {
    details: trailer.details,
    total_km: total_km(db, id, trailer),
    retired_at: trailer.retired_at,
    is_off_the_road: defects.is_off_the_road(db, id),
  }
}

export mutation add(_user: User, edit db: State, edit tx: Tx, details: TrailerDetails) -> Text {
  access.writer(tx).permit(:manage)
  id = tx.new_id()
  check_number_is_free(db, id, details.number)
  db.trailers.insert(id, Trailer { details })
  id
}

export mutation update(
  _user: User,
  edit db: State,
  edit tx: Tx,
  id: Text,
  change: Edit<TrailerDetails>,
) -> TrailerDetails {
  var trailer = access.writer(tx).trailer_to_change(db, id)
  trailer.details = change.over(trailer.details)
  check_number_is_free(db, id, trailer.details.number)
  db.trailers.put(id, trailer)
  trailer.details
}

export mutation set_retired(_user: User, edit db: State, edit tx: Tx, id: Text, is_retired: Bool) {
  var trailer = access.writer(tx).trailer_to_change(db, id)
  if is_retired == (trailer.retired_at is not none) { return }
  if is_retired { check_is_unneeded(db, id) }
  trailer.retired_at = if is_retired { tx.now } else { none }
  db.trailers.put(id, trailer)
}

fn check_is_unneeded(db: State, id: Str) {
  claim succeeds == reckoning.is_unneeded(db, id)

  if db.plans.all().values().first_where(plan => plan.journey.trailer_ids.has(id)) is some(plan) {
    fail calls.invalid("It's booked from {plan.journey.route()}. Take it off that plan first.")
  }

  for (_, job) in db.jobs.all_with_key(it => it.trailer, id).to_list() {
    work.check_is_unclaimed(db, job.claimed, job.schedule.title)
  }

  for (_, defect) in defects.open_on(db, id) {
    work.check_is_unclaimed(db, defect.claimed, defect.report.fault)
  }
}

fn check_number_is_free(db: State, id: Str, number: Str) {
  (holder_id, holder) = db.trailers.find(it => it.number, unicode.name_key(number)) else return
  if holder_id != id {
    fail calls.invalid("There's already a trailer {holder.details.number}.", field: "number")
  }
}
