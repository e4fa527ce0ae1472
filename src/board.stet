// The workshop's board, which hands out the jobs that distance has brought round.
import server/backend { User }
import ../share/journey { Journey }
import ./access
import ./forecast
import ./outlooks
import ./jobs
import ./jobs { ShownJob }
import ./state { Plan, State }
import ./upkeep
import ./upkeep { JobStatus }

pub type Lane = due | coming_up | claimed

// The first planned trip that a job wouldn't last through.
pub data NeededFor { plan_id: Text, destination: Text, departure: Moment }

pub data BoardJob { lane: Lane, job: ShownJob, needed_for: NeededFor? }

// The counts include what isn't on the board, so that the page can tell a new fleet from one that's
// up to date.
pub data Board { entries: List<BoardJob> = [], trailer_count: Int = 0, job_count: Int = 0 }

export query current(user: User, db: State) -> Board {
  var board = Board {}
  plans = outlooks.plans_in_order(db)
  for row in db.trailers.all() {
    if row.value().retired_at is not none { continue }
    board.trailer_count += 1
    for status in upkeep.jobs_of(db, row.key()) {
      board.job_count += 1
      needed_for = first_need(status, plans)
      lane = lane_of(status, needed_for is not none) else continue
      board.entries.push(BoardJob {
        lane,
        job: jobs.show(db, access.reader(user), status),
        needed_for,
      })
    }
  }

  board.entries.sort_by(priority)
  board
}

// A job that a trip is waiting for comes first, by when that leaves. The rest go by distance left.
fn priority(entry: BoardJob) -> (Int, Int) {
  (entry.needed_for?.departure.ms() else Int.max_value(), entry.job.wear.km_left())
}

fn first_need(status: JobStatus, plans: [(Text, Plan)]) -> NeededFor? {
  (trailer_id, job) = (status.job.trailer_id, outlooks.job_wear(status))
  var earlier = List<Journey>()
  for (plan_id, booking) in plans {
    plan = booking.journey
    if not plan.trailer_ids.has(trailer_id) { continue }
    if forecast.km_left_at(plan.departure, job, trailer_id, earlier) <= plan.km {
      return NeededFor { plan_id, destination: plan.destination, departure: plan.departure }
    }

    earlier.push(plan)
  }

  none
}

fn lane_of(status: JobStatus, is_needed: Bool) -> Lane? {
  claim if status.wear.run_km >= status.wear.every_km { result is some(:due | :claimed) }

  if status.job.claimed is not none { return :claimed }
  match status.wear.urgency() {
    :due => :due
    :soon => :coming_up
    :fine => if is_needed { :coming_up } else { none }
  }
}
