// The depot's records as they'd be kept on paper, and what NOTES.md says follows from them. This
// calls none of the server's code, so that one slip can't be in both.
import ../../share/journey { Journey }
import ../../share/schedule { Schedule }
import ../../share/trailer_details { Condition }
import ../board { Lane }

pub data PaperTrailer { starting_km: Int = 0, retired_at: Moment? = none }
pub data PaperJob { trailer_id: Text, schedule: Schedule, claimed_at: Moment? = none }
pub data SignOff { job_id: Text, done_at: Moment }

pub fn PaperJob.is_claimed(self) -> Bool { @claimed_at is not none }

// `repair_id` is that of the repair that closed it. `entry_count` is how many lines it has in the
// history. `same_as` is the defect that was picked when it was marked as a repeat.
pub data PaperDefect {
  trailer_id: Text,
  fault: Text,
  is_unsafe: Bool,
  is_claimed: Bool = false,
  is_dismissed: Bool = false,
  repair_id: Text? = none,
  same_as: Text? = none,
  entry_count: Int = 1,
}

pub fn PaperDefect.is_open(self) -> Bool {
  not @is_dismissed and @repair_id is none and @same_as is none
}

// Each is by id, and holds only what hasn't been struck out, removed or used up.
pub data Paper {
  trailers: Map<Text, PaperTrailer> = Map(),
  trips: Map<Text, Journey> = Map(),
  jobs: Map<Text, PaperJob> = Map(),
  sign_offs: Map<Text, SignOff> = Map(),
  plans: Map<Text, Journey> = Map(),
  defects: Map<Text, PaperDefect> = Map(),  // These are all kept, oldest first.
}

pub fn Paper.trailer(self, id: Str) -> PaperTrailer { @trailers.get(id) else never }
pub fn Paper.job(self, id: Str) -> PaperJob { @jobs.get(id) else never }
pub fn Paper.plan(self, id: Str) -> Journey { @plans.get(id) else never }
pub fn Paper.defect(self, id: Str) -> PaperDefect { @defects.get(id) else never }
pub fn Paper.is_retired(self, id: Str) -> Bool { @trailer(id).retired_at is not none }

pub fn Paper.job_ids(self, trailer_id: Str) -> List<Text> {
  @jobs.keys().filter(id => @job(id).trailer_id == trailer_id)
}

pub fn Paper.is_in_workshop(self, trailer_id: Str) -> Bool {
  @job_ids(trailer_id).any(id => @job(id).is_claimed())
    or @open_defect_ids(trailer_id).any(id => @defect(id).is_claimed)
}

pub fn Paper.open_defect_ids(self, trailer_id: Str) -> List<Text> {
  @defects.keys().filter(id => @defect(id).trailer_id == trailer_id and @defect(id).is_open())
}

// The repeats that are shown under that defect, oldest report first.
pub fn Paper.repeat_ids(self, kept_id: Str) -> List<Text> {
  @defects.keys().filter(id => id != kept_id and @last_in_chain(id) == kept_id)
}

pub fn Paper.last_in_chain(self, id: Str) -> Text {
  @last_in_chain(@defect(id).same_as else return id)
}

pub fn Paper.is_off_the_road(self, trailer_id: Str) -> Bool {
  @open_defect_ids(trailer_id).any(id => @defect(id).is_unsafe)
}

// Whether one of the trailers in `run` is on any of the others at the time. `id` is its own.
pub fn clashes(others: Map<Text, Journey>, id: Str, run: Journey) -> Bool {
  others.any((other_id, other) => other_id != id and clash(other, run))
}

fn clash(one: Journey, other: Journey) -> Bool {
  max(one.departure, other.departure) < min(one.arrival, other.arrival)
    and one.trailer_ids.any(it => other.trailer_ids.has(it))
}

// ## Distance

// What the trailer's odometer would have read at that time.
pub fn Paper.odometer_at(self, trailer_id: Str, moment: Moment) -> Int {
  var km = @trailer(trailer_id).starting_km
  for _, trip in @trips {
    if trip.trailer_ids.has(trailer_id) and trip.arrival <= moment { km += trip.km }
  }

  km
}

pub fn Paper.odometer(self, trailer_id: Str) -> Int {
  latest = @trips.values().map(trip => trip.arrival).max()
  @odometer_at(trailer_id, latest else return @trailer(trailer_id).starting_km)
}

// When the job was last done, and how far the trailer has gone since then that isn't in the log.
pub fn Paper.last_done(self, job_id: Str) -> (Moment, Int) {
  schedule = @job(job_id).schedule
  var last = (schedule.last_done, Int(schedule.unlogged_km))
  for _, sign_off in @sign_offs {
    if sign_off.job_id == job_id and sign_off.done_at >= last.0 { last = (sign_off.done_at, 0) }
  }

  last
}

pub fn Paper.counts_from_sign_off(self, job_id: Str) -> Bool {
  @sign_offs.any((_, it) => it.job_id == job_id and it.done_at == @last_done(job_id).0)
}

// The distances of the trips that a sign-off for just now has to ask about.
pub fn Paper.kms_since_claim(self, job_id: Str) -> List<Int> {
  job = @job(job_id)
  claimed_at = job.claimed_at else return []
  @trips.values()
    .filter(trip => trip.trailer_ids.has(job.trailer_id) and trip.departure >= claimed_at)
    .map(trip => Int(trip.km))
}

pub fn Paper.km_left(self, job_id: Str) -> Int {
  (job, (done_at, unlogged_km)) = (@job(job_id), @last_done(job_id))
  due_at = @odometer_at(job.trailer_id, done_at) - unlogged_km + job.schedule.every_km
  due_at - @odometer(job.trailer_id)
}

fn Paper.is_close(self, job_id: Str) -> Bool {
  @km_left(job_id) * 10 <= @job(job_id).schedule.every_km
}

pub fn Paper.condition(self, trailer_id: Str) -> Condition {
  ids = @job_ids(trailer_id)
  if @is_retired(trailer_id) { return :retired }
  if @is_off_the_road(trailer_id) { return :off_the_road }
  if ids.is_empty() { return :no_jobs }
  if ids.any(id => @km_left(id) <= 0) { return :due }
  if ids.any(id => @is_close(id)) { :soon } else { :fine }
}

// ## Plans

// How far the trailer has yet to go on the other plans that leave before `run`.
pub fn Paper.km_planned(self, trailer_id: Str, plan_id: Str, run: Journey) -> Int {
  @earlier_plan_ids(trailer_id, plan_id, run).sum(id => @plan(id).km)
}

fn Paper.earlier_plan_ids(self, trailer_id: Str, plan_id: Str, run: Journey) -> List<Text> {
  @plan_ids(trailer_id).filter(id => id != plan_id and @plan(id).departure < run.departure)
}

// The plans that the forecast for `run` has to name.
pub fn Paper.doubtful_ids(self, plan_id: Str, run: Journey, now: Moment) -> List<Text> {
  counted = run.trailer_ids.flat_map(id => @earlier_plan_ids(id, plan_id, run))
  @plans.keys()
    .filter(id => counted.has(id) and (@looks_logged(id) or @plan(id).arrival <= now))
    .sorted()
}

// The jobs that wouldn't last through `run`, each with how far it would get.
pub fn Paper.falling_due(self, trailer_id: Str, plan_id: Str, run: Journey) -> List<(Text, Int)> {
  planned_km = @km_planned(trailer_id, plan_id, run)
  due_ids = @job_ids(trailer_id).filter(id => @km_left(id) <= planned_km + run.km)
  due_ids.map(id => (id, max(@km_left(id) - planned_km, 0))).sorted()
}

pub fn Paper.is_spare(self, trailer_id: Str, plan_id: Str, run: Journey) -> Bool {
  not run.trailer_ids.has(trailer_id)
    and not @is_retired(trailer_id)
    and not @is_in_workshop(trailer_id)
    and not @is_off_the_road(trailer_id)
    and not clashes(@plans, plan_id, Journey { ..run, trailer_ids: [trailer_id] })
    and @falling_due(trailer_id, plan_id, run).is_empty()
}

// The trips that make the plan read "May already be logged".
pub fn Paper.lookalike_ids(self, plan_id: Str) -> List<Text> {
  @trips.keys().filter(id => clash(@trips.get(id) else never, @plan(plan_id))).sorted()
}

pub fn Paper.looks_logged(self, plan_id: Str) -> Bool { not @lookalike_ids(plan_id).is_empty() }

// The trailer's plans, with the next to leave first.
pub fn Paper.plan_ids(self, trailer_id: Str) -> List<Text> {
  booked = @plans.keys().filter(id => @plan(id).trailer_ids.has(trailer_id))
  booked.sorted_by(id => @plan(id).departure)
}

// ## The board

// The first plan whose forecast warns of the job.
pub fn Paper.needed_for(self, job_id: Str) -> Text? {
  trailer_id = @job(job_id).trailer_id
  @plan_ids(trailer_id).first_where(id => {
    @falling_due(trailer_id, id, @plan(id)).any(due => due.0 == job_id)
  })
}

// Returns none if the job isn't on the board.
pub fn Paper.lane(self, job_id: Str) -> Lane? {
  job = @job(job_id)
  if @is_retired(job.trailer_id) { return none }
  if job.is_claimed() { return :claimed }
  if @km_left(job_id) <= 0 { return :due }
  if @is_close(job_id) or @needed_for(job_id) is not none { :coming_up } else { none }
}

// The board is in order of this.
pub fn Paper.place_on_board(self, job_id: Str) -> (Bool, Int, Int) {
  leaves = @needed_for(job_id).map(id => @plan(id).departure.ms())
  (leaves is none, leaves else 0, @km_left(job_id))
}

// The defects in that lane, from the top.
pub fn Paper.defects_in(self, lane: Lane) -> List<Text> {
  listed = @defects.keys().filter(id => {
    defect = @defect(id)
    defect.is_open() and not @is_retired(defect.trailer_id) and match lane {
      :due => not defect.is_claimed and defect.is_unsafe
      :coming_up => not defect.is_claimed and not defect.is_unsafe
      :claimed => defect.is_claimed
    }
  })

  unsafe_ids = listed.filter(id => @defect(id).is_unsafe)
  planned = unsafe_ids.filter(id => @first_plan_id(id) is not none)
  planned.sorted_by(id => @plan(@first_plan_id(id) else never).departure)
    + unsafe_ids.filter(id => not planned.has(id))
    + listed.filter(id => not unsafe_ids.has(id))
}

pub fn Paper.first_plan_id(self, defect_id: Str) -> Text? {
  @plan_ids(@defect(defect_id).trailer_id).first()
}
