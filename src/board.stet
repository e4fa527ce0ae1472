// The workshop's board, which hands out the jobs that distance has brought round.
import server/backend { User }
import ./access
import ./jobs
import ./jobs { ShownJob }
import ./state { State }
import ./upkeep
import ./upkeep { JobStatus }

pub type Lane = due | coming_up | claimed

pub data BoardJob { lane: Lane, job: ShownJob }

// The counts include what isn't on the board, so that the page can tell a new fleet from one that's
// up to date.
pub data Board { entries: List<BoardJob> = [], trailer_count: Int = 0, job_count: Int = 0 }

// The jobs with the least distance left come first.
export query current(user: User, db: State) -> Board {
  var board = Board {}
  for row in db.trailers.all() {
    if row.value().retired_at is not none { continue }
    board.trailer_count += 1
    for status in upkeep.jobs_of(db, row.key()) {
      board.job_count += 1
      lane = lane_of(status) else continue
      board.entries.push(BoardJob { lane, job: jobs.show(db, access.reader(user), status) })
    }
  }

  board.entries.sort_by(entry => entry.job.wear.km_left())
  board
}

fn lane_of(status: JobStatus) -> Lane? {
  claim if status.wear.run_km >= status.wear.every_km { result is some(:due | :claimed) }

  if status.job.claimed is not none { return :claimed }
  match status.wear.urgency() {
    :due => :due
    :soon => :coming_up
    :fine => none
  }
}
