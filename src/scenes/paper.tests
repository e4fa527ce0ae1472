// The depot's records as they'd be kept on paper, and what NOTES.md says follows from them. This
// calls none of the server's code, so that one slip can't be in both.
import ../../share/journey { Journey }
import ../../share/schedule { Schedule }
import ../../share/trailer_details { Condition }
import ../board { Lane }

pub data PaperTrailer { starting_km: Int = 0, retired_at: Moment? = none }
pub data PaperJob { trailer_id: Text, schedule: Schedule, is_claimed: Bool = false }
pub data SignOff { job_id: Text, done_at: Moment }

// Each is by id, and holds only what hasn't been struck out or removed.
pub data Paper {
  trailers: Map<Text, PaperTrailer> = Map(),
  trips: Map<Text, Journey> = Map(),
  jobs: Map<Text, PaperJob> = Map(),
  sign_offs: Map<Text, SignOff> = Map(),
}

pub fn Paper.trailer(self, id: Str) -> PaperTrailer { @trailers.get(id) else never }
pub fn Paper.job(self, id: Str) -> PaperJob { @jobs.get(id) else never }
pub fn Paper.is_retired(self, id: Str) -> Bool { @trailer(id).retired_at is not none }

pub fn Paper.job_ids(self, trailer_id: Str) -> List<Text> {
  @jobs.keys().filter(id => @job(id).trailer_id == trailer_id)
}

pub fn Paper.is_in_workshop(self, trailer_id: Str) -> Bool {
  @job_ids(trailer_id).any(id => @job(id).is_claimed)
}

// Whether one of the trailers in `run` is on any of the others at the time. `id` is its own.
pub fn clashes(others: Map<Text, Journey>, id: Str, run: Journey) -> Bool {
  others.any((other_id, other) => {
    other_id != id
      and max(other.departure, run.departure) < min(other.arrival, run.arrival)
      and other.trailer_ids.any(it => run.trailer_ids.has(it))
  })
}

// ## Distance

// What the trailer's odometer would have read at that time.
pub fn Paper.odometer_at(self, trailer_id: Str, moment: Moment) -> Int {
  var km = @trailer(trailer_id).starting_km
  for _, trip in @trips {
    if trip.trailer_ids.has(trailer_id) and trip.arrival <= moment { km += trip.km }
  }

  km
}

pub fn Paper.odometer(self, trailer_id: Str) -> Int {
  latest = @trips.values().map(trip => trip.arrival).max()
  @odometer_at(trailer_id, latest else return @trailer(trailer_id).starting_km)
}

// When the job was last done, and how far the trailer has gone since then that isn't in the log.
pub fn Paper.last_done(self, job_id: Str) -> (Moment, Int) {
  schedule = @job(job_id).schedule
  var last = (schedule.last_done, Int(schedule.unlogged_km))
  for _, sign_off in @sign_offs {
    if sign_off.job_id == job_id and sign_off.done_at >= last.0 { last = (sign_off.done_at, 0) }
  }

  last
}

pub fn Paper.km_left(self, job_id: Str) -> Int {
  (job, (done_at, unlogged_km)) = (@job(job_id), @last_done(job_id))
  due_at = @odometer_at(job.trailer_id, done_at) - unlogged_km + job.schedule.every_km
  due_at - @odometer(job.trailer_id)
}

fn Paper.is_close(self, job_id: Str) -> Bool {
  @km_left(job_id) * 10 <= @job(job_id).schedule.every_km
}

pub fn Paper.condition(self, trailer_id: Str) -> Condition {
  ids = @job_ids(trailer_id)
  if @is_retired(trailer_id) { return :retired }
  if ids.is_empty() { return :no_jobs }
  if ids.any(id => @km_left(id) <= 0) { return :due }
  if ids.any(id => @is_close(id)) { :soon } else { :fine }
}

// ## The board

// Returns none if the job isn't on the board.
pub fn Paper.lane(self, job_id: Str) -> Lane? {
  job = @job(job_id)
  if @is_retired(job.trailer_id) { return none }
  if job.is_claimed { return :claimed }
  if @km_left(job_id) <= 0 { return :due }
  if @is_close(job_id) { :coming_up } else { none }
}
