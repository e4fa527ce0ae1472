// Who may do what. Mutations get their rows from these functions, and don't test the user
// themselves. Queries ask them too, so the page offers only what the server would allow.
import calls
import server/backend { Tx, User }
import server/members { Member }
import ../share/journey { Journey }
import ./account
import ./roles
import ./roles { Role }
import ./state { Defect, Job, Service, Stamp, State, Step, Trailer, Trip }

// Whoever is asking.
pub type Actor { pub readonly id: Text, pub readonly role: Role }

pub fn reader(user: User) -> Actor { Actor { id: user.id, role: roles.with_rank(user.role) } }

// A mutation goes by its Tx, since that's who `State.rules` judges.
pub fn writer(tx: Tx) -> Actor { Actor { id: tx.user_id, role: roles.with_rank(tx.role) } }

pub type Duty = drive | repair | manage

table has_duty(role: Role, duty: Duty) -> Bool {
  :manager  | _       => true
  :driver   | :drive  => true
  :mechanic | :repair => true
  _         | _       => false
}

table refusal(duty: Duty) -> Str {
  :drive  => "Only drivers and the workshop manager can log or plan trips."
  :repair => "Only mechanics and the workshop manager can claim or sign off jobs."
  :manage => "Only the workshop manager can do that."
}

pub fn Actor.may(self, duty: Duty) -> Bool { has_duty(@role, duty) }

pub fn Actor.permit(self, duty: Duty) {
  if not @may(duty) { fail calls.forbidden(refusal(duty)) }
}

// ## Trailers

pub fn trailer(db: State, id: Str) -> Trailer {
  db.trailers.get(id) else fail calls.not_found("There's no such trailer.")
}

pub fn Actor.trailer_to_change(self, db: State, id: Str) -> Trailer {
  @permit(:manage)
  trailer(db, id)
}

// ## Trips

pub fn Actor.may_act_for(self, driver_id: Str) -> Bool {
  claim result == (@role == :manager or (@role == :driver and @id == driver_id))

  @may(:manage) or (@may(:drive) and @id == driver_id)
}

// Refuses to put a trip in the name of someone whom the user can't act for, or who doesn't drive.
// It may stay with its `present_driver`, even if they have since left or changed roles.
pub fn permit_driver(tx: Tx, driver_id: Str, present_driver: Str? = none) {
  actor = writer(tx)
  actor.permit(:drive)
  if not actor.may_act_for(driver_id) {
    fail calls.forbidden("You can't put a trip in another driver's name.")
  }

  can_drive = tx.members.get(driver_id) is some(member) and drives(member)
  if not can_drive and present_driver != driver_id {
    fail calls.invalid("Choose one of the drivers.", field: "driver_id")
  }
}

pub fn drives(member: Member) -> Bool {
  not member.disabled and has_duty(roles.with_rank(member.role), :drive)
}

pub fn Actor.trip_to_change(self, db: State, id: Str) -> Trip {
  trip = db.trips.get(id) else fail calls.not_found("There's no such trip.")
  if not @may_act_for(trip.journey.driver_id) {
    fail calls.forbidden("Only its driver or the workshop manager can change a trip.")
  }

  if trip.struck_out is not none { fail calls.invalid("That trip has been struck out.") }
  trip
}

pub fn plan(db: State, id: Str) -> Journey {
  db.plans.get(id)?.journey
    else fail calls.not_found("That planned trip has been logged or cancelled.")
}

pub fn Actor.plan_to_change(self, db: State, id: Str) -> Journey {
  @permit(:drive)
  saved = plan(db, id)
  if not @may_act_for(saved.driver_id) {
    fail calls.forbidden("Only its driver or the workshop manager can change a planned trip.")
  }

  saved
}

// ## The workshop

fn saved_job(db: State, id: Str) -> Job {
  db.jobs.get(id) else fail calls.not_found("That job has been removed.")
}

pub fn Actor.job_to_set(self, db: State, id: Str) -> Job {
  @permit(:manage)
  saved_job(db, id)
}

pub type WorkAction = claim_it | sign_off | hand_back

// `claimed` is that of a job or a defect, which go by the same rules.
pub fn Actor.may_work_on(self, claimed: Stamp?, action: WorkAction) -> Bool {
  claim if @role == :driver { not result }

  // The rules would all hold if every job were refused, so these say that one isn't.
  claim if @role == :mechanic and action == :claim_it { result == (claimed is none) }
  claim if @role == :mechanic and action != :claim_it { result == (claimed?.by_id == @id) }

  is_mine = claimed?.by_id == @id
  @may(:repair) and match action {
    :claim_it => claimed is none
    :sign_off => is_mine
    :hand_back => is_mine or (claimed is not none and @may(:manage))
  }
}

pub fn Actor.job_to_work_on(self, db: State, id: Str, action: WorkAction) -> Job {
  @permit(:repair)
  job = saved_job(db, id)
  if not @may_work_on(job.claimed, action) { fail claim_refusal(db, job.claimed, "job") }
  job
}

fn claim_refusal(db: State, claimed: Stamp?, noun: Str) -> calls.CallError {
  stamp = claimed else return calls.invalid(
    "That {noun} isn't claimed. It may just have been signed off or handed back."
  )
  calls.invalid("{account.name_of(db, stamp.by_id)} has claimed that {noun}.")
}

pub fn Actor.may_strike_out(self, signed: Stamp) -> Bool {
  @may(:manage) or (@may(:repair) and signed.by_id == @id)
}

fn Actor.permit_striking_out(self, signed: Stamp) {
  if not @may_strike_out(signed) {
    fail calls.forbidden("Only its mechanic or the workshop manager can strike out a sign-off.")
  }
}

pub fn Actor.service_to_strike_out(self, db: State, id: Str) -> Service {
  @permit(:repair)
  service = db.services.get(id) else fail calls.not_found("There's no such sign-off.")
  @permit_striking_out(service.signed)
  service
}

// ## Defects

fn saved_defect(db: State, id: Str) -> Defect {
  db.defects.get(id) else fail calls.not_found("There's no such defect.")
}

fn open_defect(db: State, id: Str) -> Defect {
  defect = saved_defect(db, id)
  if defect.steps.last()?.act is some(:marked_as_repeat(_)) {
    fail calls.invalid("That defect has been marked as a repeat of another.")
  }

  if not defect.is_open() {
    fail calls.invalid("That defect has been repaired or dismissed.")
  }

  defect
}

pub type Judgment = raise | lower | dismiss

pub fn Actor.may_judge(self, defect: Defect, judgment: Judgment) -> Bool {
  defect.is_open() and match judgment {
    :raise => defect.severity is :safe
    :lower => @may(:manage) and defect.severity is :unsafe
    :dismiss => @may(:manage) and defect.claimed is none
  }
}

pub fn Actor.defect_to_judge(self, db: State, id: Str, judgment: Judgment) -> Defect {
  if judgment is not :raise { @permit(:manage) }
  open_defect(db, id)
}

pub fn Actor.may_mark_as_repeat(self, defect: Defect) -> Bool {
  @may(:repair) and defect.is_open() and defect.claimed is none
}

// Returns the repeat, and the defect to keep.
pub fn Actor.defects_to_mark(self, db: State, id: Str, kept_id: Str) -> (Defect, Defect) {
  if not @may(:repair) {
    fail calls.forbidden("Only mechanics and the workshop manager can mark a repeat.")
  }

  (open_defect(db, id), open_defect(db, kept_id))
}

pub fn Actor.defect_to_work_on(self, db: State, id: Str, action: WorkAction) -> Defect {
  @permit(:repair)
  defect = open_defect(db, id)
  if not @may_work_on(defect.claimed, action) { fail claim_refusal(db, defect.claimed, "defect") }
  defect
}

pub fn Actor.repair_to_strike_out(self, db: State, defect_id: Str, id: Str) -> (Defect, Step) {
  @permit(:repair)
  defect = saved_defect(db, defect_id)
  repair = defect.steps.last_where(step => step.id == id and step.act is :repaired(_))
    else fail calls.not_found("There's no such sign-off.")
  @permit_striking_out(repair.stamp)
  (copy defect, repair)
}
