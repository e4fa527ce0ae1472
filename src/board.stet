// The workshop's board, which hands out the defects, and the jobs that distance has brought round.
import server/backend { User }
import ../share/defect { Severity }
import ../share/journey { Journey }
import ./access
import ./access { Actor }
import ./defects
import ./defects { ShownDefect }
import ./forecast
import ./forecast { Forecast }
import ./forecast_spec
import ./forecaster
import ./jobs
import ./jobs { ShownJob }
import ./lookalikes
import ./reckoning
import ./reckoning { falls_due_on }
import ./state { Defect, Plan, State }
import ./timetable
import ./upkeep
import ./upkeep { JobStatus }

part proofs/board

pub type Lane = due | coming_up | claimed

// The first planned trip that a job wouldn't last through, or that has a defect's trailer.
pub data NeededFor { plan_id: Text, destination: Text, departure: Moment }

pub data BoardJob { lane: Lane, job: ShownJob, needed_for: NeededFor? }
pub data BoardDefect { lane: Lane, defect: ShownDefect, needed_for: NeededFor? }

// The counts include what isn't on the board, so that the page can tell a new fleet from one that's
// up to date.
pub data Board {
  jobs: List<BoardJob> = [],
  defects: List<BoardDefect> = [],
  looks_logged_ids: List<Text> = [],  // These are among the plans that those two name.
  trailer_count: Int = 0,
  job_count: Int = 0,
}

export query current(user: User, db: State) -> Board {
  claim succeeds and every entry in result.jobs { is_right_job(entry, db) }
  claim succeeds and every id: Text {
    if is_in_service(db, id) and needs_attention(db, id) {
      any entry in result.jobs { entry.job.id == id }
    }
  }

  claim succeeds and are_its_defects(result.defects, db)
  claim succeeds and every entry in result.jobs {
    says_if_it_looks_logged(entry.needed_for, result.looks_logged_ids, db)
  }

  claim succeeds and every entry in result.defects {
    says_if_it_looks_logged(entry.needed_for, result.looks_logged_ids, db)
  }

  var board = Board {}
  plans = timetable.in_order(db)
  fleet = db.trailers.all().to_list()
  for at, (trailer_id, trailer) in fleet {
    invariant every entry in board.jobs { is_right_job(entry, db) }
    invariant every i in 0..at {
      if fleet[i].1.retired_at is none { has_jobs_of(fleet[i].0, board.jobs, db) }
    }

    if trailer.retired_at is not none { continue }
    statuses = upkeep.jobs_of(db, trailer_id)
    board.trailer_count += 1
    board.job_count += statuses.size
    added = statuses.filter_map(status => job_entry(db, access.reader(user), status, plans))
    prove has_jobs_of(trailer_id, added, db)
    board.jobs.append(added)
  }

  prove every id: Text {
    if db.trailers.row(id) is some(trailer) and trailer.retired_at is none {
      has_jobs_of(id, board.jobs, db)
    }
  }

  board.jobs.sort_by(job_priority)
  board.defects = defect_entries(db, access.reader(user), plans)
  named = board.jobs.filter_map(entry => entry.needed_for?.plan_id)
    + board.defects.filter_map(entry => entry.needed_for?.plan_id)
  board.looks_logged_ids = those_that_look_logged(db, named)
  board
}

// Many jobs name the same plan, so this looks at each plan once.
fn those_that_look_logged(db: State, plan_ids: [Text]) -> List<Text> {
  claim every id in plan_ids {
    if db.plans.row(id) is some(plan) { result.has(id) == reckoning.looks_logged(db, plan.journey) }
  }

  Set.of(plan_ids)
    .keys()
    .filter(id => db.plans.get(id) is some(plan) and lookalikes.looks_logged(db, plan.journey))
}

// ## Jobs

// Returns none if the job can wait.
fn job_entry(db: State, actor: Actor, status: JobStatus, plans: [(Text, Plan)]) -> BoardJob? {
  spec is_given_right = upkeep.is_right_status(status, db)
    and timetable.are_in_order(plans, db)
    and is_in_service(db, status.id)
  claim if is_given_right { (result is not none) == needs_attention(db, status.id) }
  claim if is_given_right and result is some(entry) {
    entry.job.id == status.id and is_right_job(entry, db)
  }

  needed_for = first_need(status, plans)
  proof needs_agree(needed_for, status, plans, db)
  lane = try job_lane(status, needed_for is not none)
  BoardJob { lane, job: jobs.show(db, actor, status), needed_for }
}

// A job that a trip is waiting for comes first, by when that leaves. The rest go by distance left.
fn job_priority(entry: BoardJob) -> (Int, Int) {
  (entry.needed_for?.departure.ms() else Int.max_value(), entry.job.wear.km_left())
}

fn first_need(status: JobStatus, plans: [(Text, Plan)]) -> NeededFor? {
  claim is_first_in(plans, result, status)

  (trailer_id, job) = (status.job.trailer_id, forecaster.job_wear(status))
  var earlier = List<Journey>()
  for at, (plan_id, booking) in plans {
    invariant identical(earlier, booked(plans[..at], trailer_id))
    invariant every i in 0..at { not is_needed_at(i, plans, status) }

    plan = booking.journey
    if not plan.trailer_ids.has(trailer_id) { continue }
    if forecast.km_left_at(plan.departure, job, trailer_id, earlier) <= plan.km {
      prove is_needed_at(at, plans, status)
      return NeededFor { plan_id, destination: plan.destination, departure: plan.departure }
    }

    earlier.push(plan)
  }

  none
}

fn job_lane(status: JobStatus, is_needed: Bool) -> Lane? {
  claim if status.wear.run_km >= status.wear.every_km { result is some(:due | :claimed) }
  claim if is_needed { result is not none }

  if status.job.claimed is not none { return :claimed }
  match status.wear.urgency() {
    :due => :due
    :soon => :coming_up
    :fine => if is_needed { :coming_up } else { none }
  }
}

// ## Defects

fn defect_entries(db: State, actor: Actor, plans: [(Text, Plan)]) -> List<BoardDefect> {
  claim if timetable.are_in_order(plans, db) { are_its_defects(result, db) }

  var entries = List<BoardDefect>()
  fleet = db.trailers.all().to_list()
  for at, (trailer_id, trailer) in fleet {
    invariant if timetable.are_in_order(plans, db) {
      every entry in entries { is_right_defect(entry, db) }
    }

    invariant every i in 0..at {
      if fleet[i].1.retired_at is none { has_defects_of(fleet[i].0, entries, db) }
    }

    if trailer.retired_at is none {
      entries.append(defect_entries_of(db, actor, trailer_id, plans))
    }
  }

  entries.sorted_by(defect_priority)
}

fn defect_entries_of(
  db: State,
  actor: Actor,
  trailer_id: Text,
  plans: [(Text, Plan)],
) -> List<BoardDefect> {
  spec is_given_right = timetable.are_in_order(plans, db)
    and db.trailers.row(trailer_id) is some(trailer)
    and trailer.retired_at is none
  claim if is_given_right {
    every entry in result { is_right_defect(entry, db) }
  }

  claim has_defects_of(trailer_id, result, db)

  open = defects.open_on(db, trailer_id)
  if open.is_empty() { return [] }
  needed_for = first_plan(trailer_id, plans)
  open.map(((id, defect)) => BoardDefect {
    lane: defect_lane(defect.claimed is not none, defect.severity),
    defect: defects.show(db, actor, id, defect),
    needed_for,
  })
}

fn first_plan(trailer_id: Str, plans: [(Text, Plan)]) -> NeededFor? {
  (plan_id, plan) = try plans.first_where(((_, it)) => it.journey.trailer_ids.has(trailer_id))
  NeededFor { plan_id, destination: plan.journey.destination, departure: plan.journey.departure }
}

table defect_lane(is_claimed: Bool, severity: Severity) -> Lane {
  true  | _       => :claimed
  false | :unsafe => :due
  false | :safe   => :coming_up
}

// An unsafe defect that a trip is waiting for comes first, by when that leaves. The rest go by age,
// which their ids sort by.
fn defect_priority(entry: BoardDefect) -> (Bool, Int, Text) {
  is_safe = entry.defect.severity is :safe
  departure = if is_safe { none } else { entry.needed_for?.departure }
  (is_safe, departure?.ms() else Int.max_value(), entry.defect.id)
}

// ## What the board has to say, going by the saved rows

spec fn is_in_service(db: State, job_id: Text) -> Bool {
  db.jobs.row(job_id) is some(job)
    and db.trailers.row(job.trailer_id) is some(trailer)
    and trailer.retired_at is none
}

// It's claimed, or due, or in the last tenth of its distance, or won't last through a plan.
spec fn needs_attention(db: State, job_id: Text) -> Bool {
  opaque
  db.jobs.row(job_id) is some(job)
    and (job.claimed is not none
      or reckoning.km_left(db, job_id, job) * 10 <= job.schedule.every_km
      or any plan_id: Text { falls_due_on(db, job_id, plan_id) })
}

spec fn is_right_job(entry: BoardJob, db: State) -> Bool {
  opaque
  id = entry.job.id
  db.jobs.row(id) is some(job)
    and entry.job.trailer.id == job.trailer_id
    and is_in_service(db, id)
    and needs_attention(db, id)
    and reckoning.are_figures_of(db, id, entry.job.last_done, entry.job.wear)
    and (entry.lane == :claimed) == (job.claimed is not none)
    and (entry.lane == :due) == (job.claimed is none and reckoning.km_left(db, id, job) <= 0)
    and is_first_need(entry.needed_for, id, db)
}

spec fn says_if_it_looks_logged(
  needed_for: NeededFor?,
  looks_logged_ids: [Text],
  db: State,
) -> Bool {
  if needed_for is some(need) and db.plans.row(need.plan_id) is some(plan) {
    looks_logged_ids.has(need.plan_id) == reckoning.looks_logged(db, plan.journey)
  }
}

// They're just the open defects of the trailers that are in service.
spec fn are_its_defects(entries: [BoardDefect], db: State) -> Bool {
  opaque
  (every entry in entries { is_right_defect(entry, db) }) and every id: Text {
    if db.defects.row(id) is some(defect) and belongs_on_board(defect, db) {
      any entry in entries { entry.defect.id == id }
    }
  }
}

spec fn belongs_on_board(defect: Defect, db: State) -> Bool {
  reckoning.is_open_on(defect, defect.report.trailer_id)
    and db.trailers.row(defect.report.trailer_id) is some(trailer)
    and trailer.retired_at is none
}

spec fn is_right_defect(entry: BoardDefect, db: State) -> Bool {
  opaque
  db.defects.row(entry.defect.id) is some(defect)
    and belongs_on_board(defect, db)
    and entry.defect.trailer.id == defect.report.trailer_id
    and entry.defect.severity == defect.severity
    and defects.are_repeats_of(entry.defect.repeats, db, entry.defect.id)
    and (entry.lane == :claimed) == (defect.claimed is not none)
    and (entry.lane == :due) == (defect.claimed is none and defect.severity == :unsafe)
    and is_first_plan(entry.needed_for, defect.report.trailer_id, db)
}

// It names the trailer's plan that leaves first, and is none only if the trailer has no plan.
spec fn is_first_plan(needed_for: NeededFor?, trailer_id: Text, db: State) -> Bool {
  opaque
  (if needed_for is some(need) {
    db.plans.row(need.plan_id) is some(plan)
      and plan.journey.trailer_ids.has(trailer_id)
      and plan.journey.departure == need.departure
  })
    and every id: Text {
      if db.plans.row(id) is some(plan) and plan.journey.trailer_ids.has(trailer_id) {
        needed_for is some(need) and need.departure <= plan.journey.departure
      }
    }
}

// It names the first plan on which the job falls due, and is none only if there's no such plan.
spec fn is_first_need(needed_for: NeededFor?, job_id: Text, db: State) -> Bool {
  (if needed_for is some(need) {
    falls_due_on(db, job_id, need.plan_id)
      and db.plans.row(need.plan_id)?.journey.departure == need.departure
  })
    and every plan_id: Text {
      if falls_due_on(db, job_id, plan_id) and db.plans.row(plan_id) is some(plan) {
        needed_for is some(need) and need.departure <= plan.journey.departure
      }
    }
}

// The board and a plan's screen work this out separately. Given what each is proved to show, the
// board names only a plan that warns of the job, and no plan that leaves earlier does.
pub proof fn the_board_agrees_with_the_forecast(
  db: State,
  entry: BoardJob,
  plan_id: Text,
  shown: Forecast,
) {
  require is_right_job(entry, db), forecast_spec.is_forecast_of(plan_id, shown, db)

  spec warns = any it in shown.train {
    any due in it.falling_due { due.job_id == entry.job.id }
  }

  claim if entry.needed_for?.plan_id == plan_id { warns }
  claim if warns and db.plans.row(plan_id) is some(plan) {
    entry.needed_for is some(need) and need.departure <= plan.journey.departure
  }
}
