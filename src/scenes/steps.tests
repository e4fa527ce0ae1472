// Each step is taken both on the server and on paper. The paper says whether it has to be refused.
import calls { Edit, ExportCall, Seen }
import server/scenarios { TestClient, wait }
import ../../share/journey { Journey }
import ../../share/schedule { Schedule }
import ../../share/trailer_details { TrailerDetails }
import ../defects { DefectCard }
import ../depot { Depot, hour }
import ../jobs { JobCard }
import ../plans
import ../repairs
import ../repeats
import ../services
import ../trailers
import ../trips
import ../workshop
import ./paper { Paper, PaperDefect, PaperJob, PaperTrailer, SignOff, clashes }

// `hours` is how many have passed since the scene began.
pub data Model { yard: Depot, paper: Paper, hours: Int = 0 }

pub fn Model.new(take yard: Depot) -> Model {
  trailers = Map.of([yard.t1, yard.t2, yard.t3], id => (id, PaperTrailer {}))
  Model { yard, paper: Paper { trailers } }
}

// Returns none if the call was refused, which it has to be just if there's a reason.
fn attempt<T: Owned>(client: TestClient, call: ExportCall<T>, refusal: Str?) -> T? {
  reason = refusal else return client.send(call)
  expect client.send(call) fails e and e.message.contains(reason)
  none
}

pub fn Model.let_an_hour_pass(edit self) {
  wait(1h)
  @hours += 1
}

// ## Trailers

pub fn Model.add_trailer(edit self, number: Str, starting_km: Int) {
  id = @yard.manager.send(Server.trailers.add(TrailerDetails { number, starting_km }))
  @paper.trailers[id] = PaperTrailer { starting_km }
}

pub fn Model.set_retired(edit self, id: Str, is_retired: Bool) {
  if is_retired == @paper.is_retired(id) { return }
  refusal = if is_retired { @why_needed(id) } else { none }
  if attempt(@yard.manager, Server.trailers.set_retired(id, is_retired), refusal) is none { return }

  // The scene's calls take a little time, so it's a little after the hour.
  retired_at = if is_retired { some(hour(@hours) + 1m) } else { none }
  @paper.trailers[id] = PaperTrailer { ..@paper.trailer(id), retired_at }
}

fn Model.why_needed(self, trailer_id: Str) -> Str? {
  if not @paper.plan_ids(trailer_id).is_empty() { return "booked" }
  if @paper.is_in_workshop(trailer_id) { "has claimed" } else { none }
}

// ## Trips

fn Model.why_not_driven(self, id: Str, trip: Journey, confirmed: Moment? = none) -> Str? {
  // It's a little after the hour, so an arrival on the hour 14 days ago is over 14 days old.
  is_old = trip.arrival <= hour(@hours - 14 * 24)
  is_entered = @paper.trips.get(id)?.arrival != trip.arrival
  if is_old and is_entered and confirmed != trip.arrival { return "days ago" }
  if @left_after_retiring(trip) { return "retired" }
  if trip.arrival > hour(@hours) { return "in the future" }
  if clashes(@paper.trips, id, trip) { "already logged" } else { none }
}

fn Model.left_after_retiring(self, run: Journey) -> Bool {
  run.trailer_ids.any(id => @paper.trailer(id).retired_at is some(at) and at <= run.departure)
}

pub fn Model.log(edit self, trip: Journey, confirmed: Moment? = none) {
  call = Server.trips.log(trip, confirmed_arrival: confirmed)
  id = attempt(@yard.dee, call, @why_not_driven("", trip, confirmed: confirmed)) else return
  @paper.trips[id] = trip
}

pub fn Model.correct(edit self, id: Str, trip: Journey, confirmed: Moment? = none) {
  change = Edit.of(@paper.trips.get(id) else never, trip)
  call = Server.trips.correct(id, change, confirmed_arrival: confirmed)
  if attempt(@yard.dee, call, @why_not_driven(id, trip, confirmed: confirmed)) is not none {
    @paper.trips[id] = trip
  }
}

pub fn Model.strike_out_trip(edit self, id: Str) {
  @yard.dee.send(Server.trips.strike_out(id, Seen.of(@paper.trips.swap_remove(id) else never)))
}

// ## Jobs

fn Model.why_not_set(self, id: Str, job: PaperJob) -> Str? {
  if job.schedule.last_done > hour(@hours) { return "in the future" }
  is_taken = @paper.job_ids(job.trailer_id)
    .any(other_id => other_id != id and @paper.job(other_id).schedule.title == job.schedule.title)
  if is_taken { "already has a job" } else { none }
}

pub fn Model.set_job(edit self, trailer_id: Str, schedule: Schedule) {
  job = PaperJob { trailer_id, schedule }
  call = Server.jobs.add([trailer_id], schedule)
  if attempt(@yard.manager, call, @why_not_set("", job)) is none { return }
  @paper.jobs[@yard.job(trailer_id, schedule.title).id] = job
}

pub fn Model.edit_job(edit self, id: Str, schedule: Schedule) {
  job = PaperJob { ..@paper.job(id), schedule }
  was = copy @paper.job(id).schedule
  moves_start = (schedule.last_done, schedule.unlogged_km) != (was.last_done, was.unlogged_km)
  refusal: Str? = if moves_start and @paper.counts_from_sign_off(id) {
    "signed off"
  } else {
    @why_not_set(id, job)
  }

  call = Server.jobs.update(id, Edit.of(was, schedule))
  if attempt(@yard.manager, call, refusal) is not none { @paper.jobs[id] = job }
}

pub fn Model.remove_job(edit self, id: Str) {
  job = @paper.job(id)
  refusal: Str? = if job.is_claimed() { "has claimed" } else { none }
  if attempt(@yard.manager, Server.jobs.remove(id, Seen.of(job.schedule)), refusal) is not none {
    _ = @paper.jobs.swap_remove(id)
  }
}

// ## The workshop

fn Model.card(self, job_id: Str) -> Seen<JobCard> {
  job = @paper.job(job_id)
  @yard.card(job.trailer_id, job.schedule.title)
}

fn Model.set_claimed(edit self, job_id: Str, is_claimed: Bool) {
  claimed_at = if is_claimed { some(hour(@hours) + 1m) } else { none }  // as for `retired_at`
  @paper.jobs[job_id] = PaperJob { ..@paper.job(job_id), claimed_at }
}

pub fn Model.claim_job(edit self, id: Str) {
  job = @paper.job(id)
  var refusal: Str? = none
  if job.is_claimed() { refusal = "has claimed" }
  if @paper.is_retired(job.trailer_id) { refusal = "retired" }
  if attempt(@yard.mick, Server.workshop.claim_job(@card(id)), refusal) is not none {
    @set_claimed(id, true)
  }
}

pub fn Model.hand_back(edit self, id: Str) {
  refusal: Str? = if @paper.job(id).is_claimed() { none } else { "isn't claimed" }
  _ = attempt(@yard.mick, Server.workshop.hand_back(@card(id)), refusal)
  @set_claimed(id, false)
}

fn Model.why_not_signed(self, job_id: Str, done_at: Moment) -> Str? {
  if not @paper.job(job_id).is_claimed() { return "isn't claimed" }
  if done_at > hour(@hours) { return "in the future" }
  if done_at < @paper.last_done(job_id).0 { "before this job was last done" } else { none }
}

pub fn Model.sign_off(edit self, job_id: Str, done_at: Moment) {
  call = Server.workshop.sign_off(@card(job_id), done_at, "")
  if attempt(@yard.mick, call, @why_not_signed(job_id, done_at)) is none { return }
  @set_claimed(job_id, false)
  @paper.sign_offs[@yard.mick.send(Server.services.recent())[0].id] = SignOff { job_id, done_at }
}

// Signs a claimed job off as done just now. If that's questioned, `confirms` is the answer.
pub fn Model.sign_off_now(edit self, job_id: Str, confirms: Bool) {
  kms = @paper.kms_since_claim(job_id)
  var question: Text? = none
  @yard.mick.send(Server.workshop.sign_off(@card(job_id), none, "")) catch e {
    question = e.message
  }

  expect (question is none) == kms.is_empty()
  if question is some(asked) {
    expect asked.contains(" {kms.sum().with_commas()} km on {kms.size} trip")
    if not confirms { return }
    @yard.mick.send(Server.workshop.sign_off(@card(job_id), none, "", confirmed_question: asked))
  }

  @set_claimed(job_id, false)
  signed = @yard.mick.send(Server.services.recent())[0]
  expect hour(@hours) <= signed.done_at < hour(@hours) + 1m
  @paper.sign_offs[signed.id] = SignOff { job_id, done_at: signed.done_at }
}

// Claims a job and signs it off, no earlier than it may be.
pub fn Model.service(edit self, job_id: Str, done_at: Moment) {
  @claim_job(job_id)
  @sign_off(job_id, max(done_at, @paper.last_done(job_id).0))
}

pub fn Model.strike_out_sign_off(edit self, id: Str) {
  @yard.mick.send(Server.services.strike_out(id))
  _ = @paper.sign_offs.swap_remove(id)
}

// ## Defects

pub fn Model.report(edit self, trailer_id: Str, is_unsafe: Bool) {
  fault = "Fault {@paper.defects.size}"
  call = Server.defects.report(trailer_id, fault, if is_unsafe { :unsafe } else { :safe })
  refusal: Str? = if @paper.is_retired(trailer_id) { "retired" } else { none }
  id = attempt(@yard.dee, call, refusal) else return
  @paper.defects[id] = PaperDefect { trailer_id, fault, is_unsafe }
}

pub type DefectStep = raise | lower | dismiss | claim_it | hand_back | sign_off

fn why_closed(is_repeat: Bool) -> Str {
  if is_repeat { "marked as a repeat" } else { "repaired or dismissed" }
}

fn Model.defect_card(self, id: Str) -> Seen<DefectCard> {
  defect = @paper.defect(id)
  if defect.is_open() { return @yard.defect_card(defect.trailer_id, id) }
  Seen.of(DefectCard { defect_id: id, step_count: 0, mechanic_id: none })
}

fn Model.why_not_taken(self, step: DefectStep, defect: PaperDefect) -> Str? {
  if not defect.is_open() { return why_closed(defect.same_as is not none) }
  match step {
    :lower if not defect.is_unsafe => "already safe"
    :dismiss | :claim_it if defect.is_claimed => "has claimed"
    :claim_it if @paper.is_retired(defect.trailer_id) => "retired"
    :hand_back | :sign_off if not defect.is_claimed => "isn't claimed"
    else => none
  }
}

pub fn Model.take_step(edit self, id: Str, step: DefectStep) {
  // A raising that's sent for a repeat goes to the defect that it's now under.
  target_id = if step is :raise { @paper.last_in_chain(id) } else { Text(id) }
  var defect = @paper.defect(target_id)
  card = @defect_card(id)
  (client, call) = match step {
    :raise => (copy @yard.dan, Server.defects.raise(id))
    :lower => (copy @yard.manager, Server.defects.lower(card, "Taped up"))
    :dismiss => (copy @yard.manager, Server.defects.dismiss(card, "Wrong trailer"))
    :claim_it => (copy @yard.mick, Server.repairs.claim_defect(card))
    :hand_back => (copy @yard.mick, Server.repairs.hand_back(card))
    :sign_off => (copy @yard.mick, Server.repairs.sign_off(card, "Replaced hose"))
  }

  if attempt(client, call, @why_not_taken(step, defect)) is none { return }
  if step is :lower | :dismiss | :sign_off or (step is :raise and not defect.is_unsafe) {
    defect.entry_count += 1
  }

  match step {
    :raise | :lower => defect.is_unsafe = step is :raise
    :dismiss => defect.is_dismissed = true
    :claim_it | :hand_back => defect.is_claimed = step is :claim_it
    :sign_off => {
      defect.is_claimed = false
      defect.repair_id = @yard.mick.send(Server.services.recent())[0].id
    }
  }

  @paper.defects[target_id] = defect
}

pub fn Model.strike_out_repair(edit self, id: Str) {
  @yard.mick.send(Server.repairs.strike_out(id, @paper.defect(id).repair_id else return))
  @paper.defects[id] = PaperDefect { ..@paper.defect(id), repair_id: none }
}

fn Model.why_not_marked(self, id: Str, kept_id: Str) -> Str? {
  (repeat, kept) = (@paper.defect(id), @paper.defect(kept_id))
  if not repeat.is_open() { return why_closed(repeat.same_as is not none) }
  if not kept.is_open() { return why_closed(kept.same_as is not none) }
  if id == kept_id { return "itself" }
  if repeat.trailer_id != kept.trailer_id { return "different trailers" }
  if repeat.is_claimed { "has claimed" } else { none }
}

pub fn Model.mark(edit self, id: Str, kept_id: Str) {
  call = Server.repeats.mark(@defect_card(id), @defect_card(kept_id))
  if attempt(@yard.mo, call, @why_not_marked(id, kept_id)) is none { return }
  (repeat, kept) = (@paper.defect(id), @paper.defect(kept_id))
  @paper.defects[id] = PaperDefect {
    ..repeat,
    same_as: kept_id,
    entry_count: repeat.entry_count + 1,
  }

  if repeat.is_unsafe and not kept.is_unsafe {
    @paper.defects[kept_id] = PaperDefect {
      ..kept,
      is_unsafe: true,
      entry_count: kept.entry_count + 1,
    }
  }
}

// ## Plans

fn Model.why_not_planned(self, id: Str, run: Journey) -> Str? {
  if @left_after_retiring(run) { return "retired" }
  if clashes(@paper.plans, id, run) { return "is booked on" }
  if run.trailer_ids.any(it => @paper.is_retired(it)) { return "retired" }
  added = run.trailer_ids.filter(it => not @paper.plan_ids(it).has(id))
  if added.any(it => @paper.is_off_the_road(it)) { return "off the road" }
  is_same_arrival = @paper.plans.get(id)?.arrival == run.arrival
  if run.arrival <= hour(@hours) and not is_same_arrival { "has passed" } else { none }
}

pub fn Model.plan(edit self, run: Journey) {
  id = attempt(@yard.dee, Server.plans.add(run), @why_not_planned("", run)) else return
  @paper.plans[id] = run
}

pub fn Model.change_plan(edit self, id: Str, run: Journey) {
  call = Server.plans.update(id, Edit.of(@paper.plan(id), run))
  if attempt(@yard.dee, call, @why_not_planned(id, run)) is not none { @paper.plans[id] = run }
}

// Puts `spare_id` in place of the plan's last trailer.
pub fn Model.swap(edit self, id: Str, spare_id: Str) {
  run = @paper.plan(id)
  last = run.trailer_ids.size - 1
  call = Server.plans.swap(id, Seen.of(run), run.trailer_ids[last], spare_id)
  refusal: Str? = if @paper.is_spare(spare_id, id, run) { none } else { "no longer a spare" }
  if attempt(@yard.dee, call, refusal) is none { return }
  var trailer_ids: List<Text> = run.trailer_ids
  trailer_ids[last] = spare_id
  @paper.plans[id] = Journey { ..run, trailer_ids }
}

pub fn Model.cancel(edit self, id: Str) {
  @yard.dee.send(Server.plans.cancel(id, Seen.of(@paper.plans.swap_remove(id) else never)))
}

pub fn Model.log_as_driven(edit self, id: Str, trip: Journey) {
  call = Server.plans.log_as_driven(id, Seen.of(@paper.plan(id)), trip)
  trip_id = attempt(@yard.dee, call, @why_not_driven("", trip)) else return
  _ = @paper.plans.swap_remove(id)
  @paper.trips[trip_id] = trip
}
