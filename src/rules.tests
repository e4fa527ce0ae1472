// These tests break each rule on purpose. The mutations never do, so nothing else would notice if a
// rule were weakened or removed.
import server/members
import server/saved_state
import ../share/defect { Severity }
import ../share/schedule { Schedule }
import ../share/trailer_details { TrailerDetails }
import ./depot { hour, run }
import ./state {
  Act, Correction, Defect, Defects, Job, Plan, Report, Service, Stamp, Step, Trailer, Trip,
  database,
}

table Person | role: Role {
  dee        | :driver
  dan        | :driver
  mick       | :mechanic
  mo         | :mechanic
  boss       | :manager
}

fn by(person: Person) -> Stamp { Stamp { by_id: person.name, at: hour(0) } }

fn trailer(number: Str) -> Trailer { Trailer { details: TrailerDetails { number } } }

fn retired(number: Str, at: Int = 0) -> Trailer {
  Trailer { ..trailer(number), retired_at: hour(at) }
}

fn trip(driver: Person, departure: Int, arrival: Int, trailer_id: Str = "t1") -> Trip {
  Trip { journey: run(driver.name, 500, departure, arrival, [trailer_id]), logged: by(driver) }
}

fn plan(driver: Person, departure: Int, arrival: Int, trailer_id: Str = "t1") -> Plan {
  Plan { journey: run(driver.name, 500, departure, arrival, [trailer_id]) }
}

fn job(title: Str, every_km: Int = 1_000) -> Job {
  Job { trailer_id: "t1", schedule: Schedule { title, every_km, last_done: hour(-99) } }
}

fn brakes_claimed_by(mechanic: Person) -> Job { Job { ..job("Brakes"), claimed: by(mechanic) } }

fn service(mechanic: Person, job_id: Str, done: Int = 0) -> Service {
  Service {
    job_id,
    trailer_id: "t1",
    title: "Brakes",
    done_at: hour(done),
    note: "",
    signed: by(mechanic),
  }
}

fn defect(severity: Severity, trailer_id: Str = "t1") -> Defect {
  Defect { report: Report { trailer_id, fault: "Air leak", severity, stamp: by(:dee) }, severity }
}

fn sample_state() -> State {
  var db = State {}
  db.names.insert("dee", "Dee")
  db.trailers.insert("t1", trailer("T1"))
  db.trailers.insert("spare", trailer("Spare"))
  db.trailers.insert("retired", retired("Retired", -8))
  db.trips.insert("dee's", trip(:dee, -20, -10))
  db.plans.insert("dee's", plan(:dee, 10, 20))
  db.jobs.insert("free", job("Grease"))
  db.jobs.insert("mick's", brakes_claimed_by(:mick))
  db.services.insert("mo's", service(:mo, "free", -5))
  db.services.insert("earlier", service(:mo, "mick's", -30))
  db.services.insert("struck out", Service { ..service(:mo, "mick's", -20), struck_out: by(:mo) })
  db.jobs.insert("never done", Job { ..job("Kingpin"), claimed: by(:mick) })

  // This stands for a claim that was left over from when Dee was a mechanic.
  db.jobs.insert("dee's", Job { ..job("Lights"), claimed: by(:dee) })
  db
}

fn is_allowed(person: Person, make_edit: fn(edit State)) -> Bool {
  is_allowed_from(sample_state(), person, make_edit)
}

fn is_allowed_from(before: State, person: Person, make_edit: fn(edit State)) -> Bool {
  var after = copy before, tx = saved_state.fake_tx(person.name, hour(0), person.role.rank())
  make_edit(edit after)
  saved_state.run_rules(before, after, edit tx)
  tx.broken_rule is none
}

// Returns everyone whom the rules would let make this edit.
fn who_may(make_edit: fn(edit State)) -> List<Person> {
  Person.all.filter(person => is_allowed(person, make_edit))
}

test "only a manager changes a name" {
  expect who_may(db => db.names.put("dee", "Mick")) == [:boss]
  expect who_may(db => db.names.put("dan", "Dan")) == [:dan, :boss]
}

// Whether the boss may give `id` that name, while two members are called Zoë. None is one of them.
fn may_name(id: Str?, name: Str) -> Bool {
  var before = sample_state(), tx = saved_state.fake_tx("boss", hour(0), Role.manager.rank())
  var zoe_id = ""
  for email in ["zoe@example.com", "zoe2@example.com"] {
    zoe_id = members.add_account(edit tx, email, members.no_password(), database).to_member().id
    before.names.put(zoe_id, "Zoë")
  }

  var after = copy before
  after.names.put(id else zoe_id, name)
  saved_state.run_rules(before, after, edit tx)
  tx.broken_rule is none
}

test "nobody is given another member's name" {
  id = each("dee", "new")
  expect may_name(id, "Zoe") and not may_name(id, " ZOË ")

  // A duplicate that's already saved may stay, a manager who is added at start-up is let in, and
  // Dee here is no longer a member.
  expect may_name(none, "ZOË") and may_name("boss", "Zoë") and may_name("new", "Dee")
}

test "only a manager changes a trailer, and nobody erases one" {
  id = each("t1", "t2")
  expect who_may(db => db.trailers.put(id, trailer("T2"))) == [:boss]
  expect who_may(db => db.trailers.remove("t1")).is_empty()
}

// Returns everyone whom the rules would let log this trip under their own stamp.
fn who_may_log(new_trip: Trip) -> List<Person> {
  Person.all.filter(person => {
    is_allowed(person, db => db.trips.put("new", Trip { ..new_trip, logged: by(person) }))
  })
}

test "a driver logs only their own trips" {
  expect who_may_log(trip(:dan, -5, 0)) == [:dan, :boss]
  expect not is_allowed(:mick, db => db.trips.put("new", trip(:mick, -5, 0)))
}

test "a new trip says who logged it, and has no history" {
  fresh = trip(:dan, -5, 0)
  expect who_may(db => db.trips.put("new", fresh)) == [:dan]
  forged = each(
    Trip { ..fresh, logged: by(:dee) },
    Trip { ..fresh, logged: Stamp { by_id: "dan", at: hour(-1) } },
    Trip { ..fresh, corrections: [Correction { stamp: by(:dan), was: fresh.journey }] },
    Trip { ..fresh, struck_out: by(:dan) },
  )
  expect who_may(db => db.trips.put("new", forged)).is_empty()
}

// Dee's trip, as `editor` would leave it by correcting it to `changed`.
fn corrected(editor: Person, changed: Journey) -> Trip {
  saved = trip(:dee, -20, -10)
  Trip {
    ..saved,
    journey: changed,
    corrections: [Correction { stamp: by(editor), was: saved.journey }],
  }
}

test "a driver corrects only their own trips, and can't take or give one" {
  person = each(Person.dee, Person.dan, Person.mick, Person.boss)
  shorter = corrected(person, trip(:dee, -19, -10).journey)
  expect is_allowed(person, db => db.trips.put("dee's", shorter)) == (person is :dee | :boss)
  handed_over = corrected(person, trip(:dan, -20, -10).journey)
  expect is_allowed(person, db => db.trips.put("dee's", handed_over)) == (person is :boss)
}

test "a trip is never erased, and keeps what it said before" {
  expect who_may(db => db.trips.remove("dee's")).is_empty()
  expect who_may(db => db.trips.put("dee's", trip(:dee, -19, -10))).is_empty()
  struck_out = Trip { ..trip(:dee, -20, -10), struck_out: by(:dee) }
  expect who_may(db => db.trips.put("dee's", struck_out)) == [:dee]
}

// Whether Dee may replace her trip, if it stands as `was`.
fn may_replace(was: Trip, now: Trip) -> Bool {
  var before = sample_state()
  before.trips.put("dee's", was)
  is_allowed_from(before, :dee, db => db.trips.put("dee's", now))
}

test "a correction adds to a trip's history, and rewrites none of it" {
  was = corrected(:boss, trip(:dee, -19, -10).journey)
  (first, second) = (was.corrections[0], Correction { stamp: by(:dee), was: was.journey })
  now = Trip { ..was, journey: trip(:dee, -18, -10).journey, corrections: [first, second] }
  expect may_replace(was, now)
  forged = each(
    Trip { ..now, logged: by(:boss) },
    Trip { ..now, corrections: [second] },
    Trip { ..now, corrections: [second, second] },
    Trip { ..now, corrections: [first, Correction { ..second, was: now.journey }] },
    Trip { ..now, corrections: [first, Correction { ..second, stamp: by(:boss) }] },
    Trip { ..now, struck_out: by(:boss) },
  )
  expect not may_replace(was, forged)
}

test "striking out a trip changes nothing else, and it can't be brought back" {
  was = corrected(:boss, trip(:dee, -19, -10).journey)
  struck_out = Trip { ..was, struck_out: by(:dee) }
  expect may_replace(was, struck_out)
  expect not may_replace(was, Trip { ..struck_out, journey: trip(:dee, -18, -10).journey })
  expect not may_replace(was, Trip { ..struck_out, corrections: [] })

  var revived = copy was
  revived.corrections.push(Correction { stamp: by(:dee), was: was.journey })
  expect not may_replace(struck_out, revived)
}

test "no trip is dated in the future" {
  expect who_may_log(trip(:dan, -5, 1)).is_empty()
  var early = trip(:dan, -5, 0)
  early.journey.arrival += 5m
  expect who_may_log(early) == [:dan, :boss]
  early.journey.arrival += 1ms
  expect who_may_log(early).is_empty()
}

test "no trip is given an arrival over 14 days old unless that was confirmed" {
  var late = trip(:dee, -340, -336)
  expect who_may_log(late) == [:dee, :boss]
  late.journey.arrival -= 1ms
  confirmed_arrival = each<Moment?>(late.journey.arrival, hour(-337), none)
  is_confirmed = confirmed_arrival == late.journey.arrival
  expect who_may_log(Trip { ..late, confirmed_arrival }).is_empty() != is_confirmed
  moved = Trip { ..corrected(:dee, late.journey), confirmed_arrival }
  expect may_replace(trip(:dee, -20, -10), moved) == is_confirmed

  // An arrival that's already saved needs no confirming.
  expect may_replace(late, Trip { ..late, struck_out: by(:dee) })
}

test "no trip lasts over 30 days" {
  expect who_may_log(trip(:dan, -720, 0, "spare")) == [:dan, :boss]
  expect who_may_log(trip(:dan, -721, 0, "spare")).is_empty()
}

test "a trip's trailers exist, and are on no other trip at the time" {
  expect is_allowed(:dan, db => db.trips.put("new", trip(:dan, -10, -5)))
  expect who_may_log(trip(:dan, -11, -5)).is_empty()
  expect who_may_log(trip(:dan, -30, -19)).is_empty()
  expect who_may_log(trip(:dan, -5, 0, "missing")).is_empty()
}

test "even the longest trip is seen to overlap one that arrives as it's leaving" {
  var before = sample_state()
  before.trips.put("long", trip(:dee, -720, 0, "spare"))
  (arrival, is_apart) = each((-719, false), (-720, true))
  earlier = Trip { ..trip(:dan, -725, arrival, "spare"), confirmed_arrival: hour(arrival) }
  expect is_allowed_from(before, :dan, db => db.trips.put("new", earlier)) == is_apart
}

test "only a manager sets jobs" {
  expect who_may(db => db.jobs.put("new", job("Tyres"))) == [:boss]
  expect who_may(db => db.jobs.put("free", job("Grease", 9_000))) == [:boss]
  expect who_may(db => db.jobs.remove("free")) == [:boss]
}

test "a job stays with the trailer that it was set for" {
  expect who_may(db => db.jobs.put("new", Job { ..job("Tyres"), trailer_id: "spare" })) == [:boss]
  expect who_may(db => db.jobs.put("new", Job { ..job("Tyres"), trailer_id: "missing" })).is_empty()
  expect who_may(db => db.jobs.put("free", Job { ..job("Grease"), trailer_id: "spare" })).is_empty()
}

test "no job was last done in the future" {
  var changed = Job { ..job("Kingpin"), claimed: by(:mick) }
  changed.schedule.last_done = hour(0) + 5m
  expect who_may(db => db.jobs.put("never done", changed)) == [:boss]
  changed.schedule.last_done = hour(0) + 6m
  expect who_may(db => db.jobs.put("never done", changed)).is_empty()
}

test "a job that counts from a sign-off keeps its last done and its extra km" {
  // Its sign-off was at hour -5. An earlier release may have saved a later time than that.
  (last_done, is_struck_out) = (each(-99, -5, -4), each(false, true))
  var before = sample_state()
  _ = before.jobs.update("free", saved => { saved.schedule.last_done = hour(last_done) })
  if is_struck_out {
    _ = before.services.update("mo's", saved => { saved.struck_out = by(:mo) })
  }

  was = before.jobs.get("free")?.schedule else never
  for (schedule, moves_start) in [
    (Schedule { ..was, title: "Oil", every_km: 9 }, false),
    (Schedule { ..was, last_done: hour(-1) }, true),
    (Schedule { ..was, last_done: hour(-100) }, true),
    (Schedule { ..was, unlogged_km: 1 }, true),
  ] {
    expect is_allowed_from(before, :boss, db => db.jobs.put("free", Job {
      trailer_id: "t1",
      schedule,
    })) == (not moves_start or is_struck_out or last_done == -4)
  }
}

test "a claimed job isn't removed" { expect who_may(db => db.jobs.remove("mick's")).is_empty() }

test "mechanics claim jobs for themselves, and never take another's" {
  expect who_may(db => db.jobs.put("free", Job { ..job("Grease"), claimed: by(:mo) })) == [:mo]
  expect who_may(db => db.jobs.put("free", Job { ..job("Grease"), claimed: by(:dee) })).is_empty()
  expect who_may(db => db.jobs.put("mick's", brakes_claimed_by(:mo))).is_empty()
  expect who_may(db => db.jobs.put("mick's", job("Brakes"))) == [:mick, :boss]
}

fn sign_off(edit db: State, signed: Service, id: Str = "new") {
  db.services.put(id, signed)
  _ = db.jobs.update(signed.job_id, saved => { saved.claimed = none })
}

test "only the mechanic who has claimed a job signs it off" {
  expect who_may(db => sign_off(edit db, service(:mick, "mick's"))) == [:mick]
  expect who_may(db => db.services.put("new", service(:mick, "mick's"))).is_empty()
  refused = each(
    service(:boss, "mick's"),
    Service { ..service(:mick, "free"), title: "Grease" },
    Service { ..service(:dee, "dee's"), title: "Lights" },
    service(:mick, "mick's", 1),
    Service { ..service(:mick, "mick's"), done_at: hour(0) + 5m + 1ms },
  )
  expect who_may(db => sign_off(edit db, refused)).is_empty()
}

test "a claim gets one sign-off" {
  expect is_allowed(:mick, db => {
    sign_off(edit db, service(:mick, "mick's"))
    sign_off(edit db, Service { ..service(:mick, "never done"), title: "Kingpin" }, id: "other")
  })

  expect not is_allowed(:mick, db => {
    sign_off(edit db, service(:mick, "mick's"))
    db.services.put("again", service(:mick, "mick's"))
  })
}

test "a new sign-off names its job's trailer and title, and isn't struck out" {
  signed = service(:mick, "mick's")
  forged = each(
    Service { ..signed, trailer_id: "spare" },
    Service { ..signed, title: "Grease" },
    Service { ..signed, struck_out: by(:mick) },
  )
  expect who_may(db => sign_off(edit db, forged)).is_empty()
}

test "a sign-off isn't dated before its job was last done" {
  (job_id, title, last_done) = each(("mick's", "Brakes", -30), ("never done", "Kingpin", -99))
  on_time = Service { ..service(:mick, job_id, last_done), title }
  expect is_allowed(:mick, db => sign_off(edit db, on_time))
  expect who_may(db => sign_off(edit db, Service { ..on_time, done_at: hour(last_done - 1) }))
    .is_empty()
}

test "a sign-off is never edited or erased, and only its mechanic or a manager strikes it out" {
  expect who_may(db => db.services.remove("mo's")).is_empty()
  expect who_may(db => db.services.put("mo's", service(:mo, "free", -1))).is_empty()
  person = each(Person.dee, Person.mick, Person.mo, Person.boss)
  struck_out = Service { ..service(:mo, "free", -5), struck_out: by(person) }
  expect is_allowed(person, db => db.services.put("mo's", struck_out)) == (person is :mo | :boss)
  expect not is_allowed(person, db => db.services.put("mo's", Service {
    ..struck_out,
    note: "New",
  }))
}

test "a sign-off is struck out once, in the striker's own name, and never by a driver" {
  standing = service(:mo, "mick's", -20)
  expect who_may(db => db.services.put("struck out", standing)).is_empty()
  expect who_may(db => db.services.put("struck out", Service { ..standing, struck_out: by(:boss) }))
    .is_empty()
  by_mo = Service { ..service(:mo, "free", -5), struck_out: by(:mo) }
  expect who_may(db => db.services.put("mo's", by_mo)) == [:mo]

  // Dee signed this off when she was a mechanic.
  var before = sample_state()
  before.services.put("dee's", service(:dee, "free"))
  by_dee = Service { ..service(:dee, "free"), struck_out: by(:dee) }
  expect not is_allowed_from(before, :dee, db => db.services.put("dee's", by_dee))
}

test "a driver changes only their own plans" {
  expect who_may(db => db.plans.put("new", plan(:dan, 20, 30))) == [:dan, :boss]
  expect who_may(db => db.plans.put("dee's", plan(:dan, 10, 20))) == [:boss]
  expect who_may(db => db.plans.remove("dee's")) == [:dee, :boss]
}

test "no trip is planned to arrive in the past" {
  expect is_allowed(:dan, db => db.plans.put("new", plan(:dan, -5, 1)))
  expect who_may(db => db.plans.put("new", plan(:dan, -5, 0))).is_empty()
}

test "a plan's trailers are in service, and are booked on no other at the time" {
  expect is_allowed(:dan, db => db.plans.put("new", plan(:dan, 10, 20, "spare")))
  expect who_may(db => db.plans.put("new", plan(:dan, 20, 30, "retired"))).is_empty()
  expect who_may(db => db.plans.put("new", plan(:dan, 19, 30))).is_empty()
  expect who_may(db => db.plans.put("new", plan(:dan, 20, 30, "missing"))).is_empty()
}

test "a trailer joins no trip that left after it was retired" {
  expect who_may_log(trip(:dan, -9, -1, "retired")) == [:dan, :boss]
  expect who_may_log(trip(:dan, -8, -1, "retired")).is_empty()
}

test "a claimed job's trailer is in service" {
  (trailer_id, allowed) = each(("spare", true), ("retired", false))
  claimed = Job { ..brakes_claimed_by(:boss), trailer_id }
  expect is_allowed(:boss, db => db.jobs.put("new", claimed)) == allowed
}

// Gives the spare trailer a job, and perhaps a plan, and then tries to retire it.
fn may_retire_spare(its_job: Job, its_plan: Plan?) -> Bool {
  var before = sample_state()
  before.jobs.put("new", Job { ..its_job, trailer_id: "spare" })
  if its_plan is some(booking) { before.plans.put("new", booking) }
  is_allowed_from(before, :boss, db => db.trailers.put("spare", retired("Spare")))
}

test "a trailer isn't retired while it's booked or has a claimed job" {
  expect may_retire_spare(job("Brakes"), none)
  expect not may_retire_spare(job("Brakes"), plan(:dan, 10, 20, "spare"))
  expect not may_retire_spare(brakes_claimed_by(:mick), none)
}

test "a trailer that's off the road is added to no plan, and may stay on one" {
  var before = sample_state()
  severity = each(Severity.safe, Severity.unsafe)
  before.defects.put("on t1", defect(severity))
  before.defects.put("on the spare", defect(severity, "spare"))
  (id, trailer_id) = each(("new", "t1"), ("dee's", "spare"))
  expect is_allowed_from(before, :boss, db => db.plans.put(id, plan(:dee, 30, 40, trailer_id)))
    == (severity is :safe)
  expect is_allowed_from(before, :dee, db => db.plans.put("dee's", plan(:dee, 30, 40)))
}

test "a defect begins as a report by the user, now, on a trailer that's in service" {
  fresh = defect(:unsafe)
  expect who_may(db => db.defects.put("new", fresh)) == [:dee]
  forged = each(
    defect(:unsafe, "retired"),
    defect(:unsafe, "missing"),
    Defect { ..fresh, severity: :safe },
    Defect {
      ..fresh,
      report: Report { ..fresh.report, stamp: Stamp { by_id: "dee", at: hour(-1) } },
    },
  )
  expect who_may(db => db.defects.put("new", forged)).is_empty()
}

// Returns everyone whom the rules would let change a defect to what `changed` gives for them.
fn who_may_change(was: Defect, changed: fn(Person) -> Defect?) -> List<Person> {
  var before = sample_state()
  before.defects.put("leak", was)
  Person.all.filter(person => is_allowed_from(before, person, db => {
    if changed(person) is some(now) {
      db.defects.put("leak", now)
    } else {
      db.defects.remove("leak")
    }
  }))
}

test "a report is never reworded or erased" {
  was = defect(:unsafe)
  forged = each<Defect?>(
    none,
    defect(:safe),
    defect(:unsafe, "spare"),
    Defect { ..was, severity: :safe },
    Defect { ..was, report: Report { ..was.report, fault: "Nothing" } },
    Defect { ..was, report: Report { ..was.report, stamp: by(:boss) } },
  )
  expect who_may_change(was, _ => forged).is_empty()
}

fn after_step(was: Defect, person: Person, act: Act, severity: Severity) -> Defect {
  var changed = Defect { ..was, severity }
  changed.steps.push(Step { id: "{was.steps.size}", stamp: by(person), act })
  changed
}

// Returns everyone whom the rules would let take that step, and leave the defect with `severity`.
fn who_may_step(was: Defect, act: Act, severity: Severity) -> List<Person> {
  who_may_change(was, person => after_step(was, person, act, severity))
}

test "anyone raises a defect, and only a manager lowers or dismisses one" {
  (safe, unsafe) = (defect(:safe), defect(:unsafe))
  expect who_may_step(safe, :raised, :unsafe) == Person.all
  expect who_may_step(unsafe, :lowered("Taped up"), :safe) == [:boss]
  expect who_may_step(unsafe, :dismissed("Wrong trailer"), :unsafe) == [:boss]
}

test "a step does just what it says, and none follows a dismissal" {
  dismissed = after_step(defect(:safe), :boss, :dismissed("Why"), :safe)
  (was, act, severity) = each<(Defect, Act, Severity)>(
    (defect(:unsafe), :raised, :safe),
    (defect(:unsafe), :raised, :unsafe),
    (defect(:safe), :raised, :safe),
    (defect(:safe), :lowered("Why"), :safe),
    (defect(:unsafe), :lowered("Why"), :unsafe),
    (defect(:unsafe), :dismissed("Why"), :safe),
    (dismissed, :raised, :unsafe),
    (dismissed, :dismissed("Why"), :safe),
  )
  expect who_may_step(was, act, severity).is_empty()
}

test "a step is added in the user's own name, and rewrites nothing" {
  was = after_step(defect(:safe), :dan, :raised, :unsafe)
  lowered = after_step(was, :boss, :lowered("Taped up"), :safe)
  (first, second) = (lowered.steps[0], lowered.steps[1])
  expect who_may_change(was, _ => lowered) == [:boss]
  forged = each(
    Defect { ..lowered, steps: [second] },
    Defect { ..lowered, steps: [second, second] },
    Defect { ..lowered, steps: [first, second, first] },
    Defect { ..lowered, steps: [first, Step { ..second, stamp: by(:dan) }] },
    Defect { ..lowered, report: Report { ..was.report, fault: "Nothing" } },
  )
  expect who_may_change(was, _ => forged).is_empty()
}

fn claimed_by(mechanic: Person, trailer_id: Str = "t1") -> Defect {
  Defect { ..defect(:unsafe, trailer_id), claimed: by(mechanic) }
}

test "mechanics claim defects for themselves, and never take another's" {
  expect who_may_change(defect(:unsafe), person => claimed_by(person)) == [:mick, :mo, :boss]
  expect who_may_change(defect(:unsafe), _ => claimed_by(:mo)) == [:mo]
  expect who_may_change(claimed_by(:mick), _ => claimed_by(:mo)).is_empty()
  expect who_may_change(claimed_by(:mick), _ => defect(:unsafe)) == [:mick, :boss]
}

test "a claimed defect can be lowered, but not dismissed" {
  expect who_may_step(claimed_by(:mick), :lowered("Why"), :safe) == [:boss]
  expect who_may_change(
    claimed_by(:mick),
    it => after_step(defect(:unsafe), it, :dismissed("Why"), :unsafe),
  ).is_empty()
}

test "only the mechanic who has claimed a defect signs it off" {
  (mechanic, severity) = (each(Person.dee, Person.mick), each(Severity.safe, Severity.unsafe))
  signers = who_may_change(
    claimed_by(mechanic),
    it => after_step(defect(:unsafe), it, :repaired("Done"), severity),
  )
  expect signers == if mechanic is :mick and severity is :unsafe { [:mick] } else { [] }
  expect who_may_step(defect(:unsafe), :repaired("Done"), :unsafe).is_empty()
}

test "only its mechanic or a manager strikes out a repair, which changes nothing else" {
  repaired = after_step(defect(:unsafe), :mick, :repaired("Done"), :unsafe)
  expect who_may_step(repaired, :struck_out, :unsafe) == [:mick, :boss]
  expect who_may_step(repaired, :struck_out, :safe).is_empty()
  expect who_may_change(repaired, it => Defect {
    ..after_step(repaired, it, :struck_out, :unsafe),
    claimed: by(it),
  }).is_empty()

  act = each<Act>(:dismissed("Why"), :struck_out)
  expect who_may_step(after_step(defect(:unsafe), :boss, act, :unsafe), :struck_out, :unsafe)
    .is_empty()
}

// The other rules refuse all of these first, so this tries the one rule by itself.
test "only a repair or a manager's reason puts a trailer back on the road" {
  var before = sample_state()
  before.defects.put("leak", defect(:unsafe))
  (act, allowed) = each<(Act?, List<Person>)>(
    (none, []),
    (:raised, []),
    (:lowered("Why"), [:boss]),
    (:dismissed("Why"), [:boss]),
    (:repaired("Done"), [:mick, :mo, :boss]),
  )
  expect allowed == Person.all.filter(person => {
    var after = copy before
    after.defects.put(
      "leak",
      act.map(it => after_step(defect(:unsafe), person, it, :safe)) else defect(:safe),
    )
    unsafe_defects_are_answered(
      before,
      after,
      saved_state.fake_tx(person.name, hour(0), person.role.rank()),
    )
  })
}

fn marked_by(person: Person, kept_id: Str, was: Defect = defect(:safe)) -> Defect {
  Defect { ..after_step(was, person, :marked_as_repeat(kept_id), was.severity), kept_id }
}

// Returns everyone whom the rules would let make this edit. "repeat" is under "kept".
fn who_may_mark(make_edit: fn(edit Defects, Person)) -> List<Person> {
  var before = sample_state()
  for id in ["leak", "kept", "other"] { before.defects.put(id, defect(:safe)) }
  before.defects.put("repeat", marked_by(:mo, "kept"))
  before.defects.put("unsafe", defect(:unsafe))
  before.defects.put("claimed", claimed_by(:mick))
  before.defects.put("elsewhere", defect(:safe, "spare"))
  before.defects.put("closed", after_step(defect(:safe), :boss, :dismissed("Why"), :safe))
  Person.all.filter(it => is_allowed_from(before, it, db => make_edit(edit db.defects, it)))
}

test "a driver never marks a repeat, which goes under another open defect of its trailer" {
  kept_id = each("kept", "claimed", "leak", "repeat", "elsewhere", "closed", "missing")
  expect who_may_mark((saved, it) => saved.put("leak", marked_by(it, kept_id)))
    == if kept_id is "kept" | "claimed" { [:mick, :mo, :boss] } else { [] }
}

test "a marking is recorded, of an open and unclaimed defect, and is for good" {
  repeat = marked_by(:boss, "kept")
  (id, forged) = each(
    ("leak", Defect { ..repeat, kept_id: none }),
    ("leak", Defect { ..repeat, kept_id: "other" }),
    ("claimed", marked_by(:boss, "unsafe", was: defect(:unsafe))),
    (
      "closed",
      marked_by(:boss, "kept", was: after_step(defect(:safe), :boss, :dismissed("Why"), :safe)),
    ),
    ("repeat", Defect { ..marked_by(:mo, "kept"), kept_id: none }),
    ("repeat", Defect { ..marked_by(:mo, "kept"), kept_id: "other" }),
    ("repeat", marked_by(:boss, "other", was: marked_by(:mo, "kept"))),
    (
      "repeat",
      after_step(Defect { ..marked_by(:mo, "kept"), kept_id: none }, :boss, :raised, :unsafe),
    ),
  )
  expect who_may_mark((saved, _) => saved.put(id, forged)).is_empty()
}

test "repeats go along with their kept defect, and nowhere else" {
  moved_to = each("other", "kept", "leak")
  markers = who_may_mark((saved, it) => {
    saved.put("kept", marked_by(it, "other"))
    if moved_to != "kept" {
      saved.put("repeat", Defect { ..marked_by(:mo, "kept"), kept_id: moved_to })
    }
  })

  expect markers == if moved_to == "other" { [:mick, :mo, :boss] } else { [] }
}

test "an unsafe defect is only a repeat of one that's unsafe too" {
  is_raised = each(true, false)
  markers = who_may_mark((saved, it) => {
    saved.put("unsafe", marked_by(it, "leak", was: defect(:unsafe)))
    if is_raised {
      saved.put("leak", after_step(defect(:safe), it, :raised, :unsafe))
    }
  })

  expect markers == if is_raised { [:mick, :mo, :boss] } else { [] }
}

test "a claimed defect's trailer is in service, and stays so" {
  expect who_may_change(defect(:unsafe, "retired"), it => claimed_by(it, "retired")).is_empty()
  var before = sample_state()
  saved = each(defect(:unsafe, "spare"), claimed_by(:mick, "spare"))
  before.defects.put("leak", saved)
  expect is_allowed_from(before, :boss, db => db.trailers.put("spare", retired("Spare")))
    == (saved.claimed is none)
}

test "a change to a defect changes nothing that a distance comes from" {
  reported = Defect { report: Report { ..defect(:safe).report, stamp: by(:boss) }, severity: :safe }
  (table_number, also_reports) = (each(0..4), each(true, false))
  expect also_reports != is_allowed(:boss, db => {
    if also_reports { db.defects.put("new", reported) }
    match table_number {
      0 => db.trailers.put("t1", trailer("T9"))
      1 => db.trips.put("dee's", Trip { ..trip(:dee, -20, -10), struck_out: by(:boss) })
      2 => db.services.put("mo's", Service { ..service(:mo, "free", -5), struck_out: by(:boss) })
      else => db.jobs.put("free", job("Grease", 9_000))
    }
  })
}
