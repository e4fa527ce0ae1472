// What the server saves. Rows are held in memory, and each change is synced to a log on disk before
// the reply is sent. rules.stet has the rules that every change has to pass.
import unicode
import server/members
import server/saved_state
import server/store
import ../share/defect { Fault, Reason, RepairNote, Severity }
import ../share/journey { Journey }
import ../share/schedule { JobTitle, Schedule, ServiceNote }
import ../share/trailer_details { TrailerDetails }
import ./reckoning {
  every_repeat_has_its_kept_defect, has_pulled, no_retired_trailer_is_needed,
  no_trailer_is_booked_twice, no_trailer_is_on_two_trips,
}
import ./roles { Role }
import ./rules

pub type UserName = Text
  where not it.is_blank() and it.char_count() <= 100, "Enter a name of up to 100 characters."

pub data Trailer { details: TrailerDetails, retired_at: Moment? = none }

pub data TrailerIndexes { number: store.Index<Text> }

pub TrailerIndexes is store.Indexes<Text, Trailer> {
  fn add_keys(edit self, _id: Text, trailer: Trailer) {
    @number.add_unique(unicode.name_key(trailer.details.number))
  }
}

// Who did something, and when.
pub data Stamp { by_id: Text, at: Moment }

pub fn stamp(tx: saved_state.Tx) -> Stamp { Stamp { by_id: tx.user_id, at: tx.now } }

pub data Correction { stamp: Stamp, was: Journey }

pub data Trip {
  journey: Journey,
  logged: Stamp,
  corrections: List<Correction> = [],
  struck_out: Stamp? = none,
  confirmed_arrival: Moment? = none,  // This is what whoever entered the arrival confirmed.
} where journey.departure < journey.arrival

pub const last_volume = 100

// A trailer's logbook has a volume for each year since 1970, and its last takes any later trips.
pub fn volume_of(arrival: Moment) -> Int { (arrival.ms() / (365 * 24h).ms()).clamp(0, last_volume) }

// Each of these goes by the time of arrival. A trip has several keys in `trailer`, so a proof can't
// follow a range of it. It can follow a look-up in `volume`, so the distances come from that.
pub data TripIndexes {
  arrival: store.Index<Moment>,
  driver: store.Index<(Text, Moment)>,
  trailer: store.Index<(Text, Moment)>,
  volume: store.Index<(Text, Int)>,
}

pub TripIndexes is store.Indexes<Text, Trip> {
  fn add_keys(edit self, _id: Text, trip: Trip) {
    claim every id: Text {
      every number: Int {
        @volume.has((id, number))
          == ((old @volume).has((id, number))
            or (has_pulled(trip, id) and number == volume_of(trip.journey.arrival)))
      }
    }

    @arrival.add(trip.journey.arrival)
    @driver.add((trip.journey.driver_id, trip.journey.arrival))
    if trip.struck_out is not none { return }
    for trailer_id in trip.journey.trailer_ids {
      @trailer.add((trailer_id, trip.journey.arrival))
      @volume.add((trailer_id, volume_of(trip.journey.arrival)))
    }
  }
}

pub data Job { trailer_id: Text, schedule: Schedule, claimed: Stamp? = none }

pub data JobIndexes { trailer: store.Index<Text>, title: store.Index<(Text, Text)> }

pub JobIndexes is store.Indexes<Text, Job> {
  fn add_keys(edit self, _id: Text, job: Job) {
    @trailer.add(job.trailer_id)
    @title.add_unique((job.trailer_id, unicode.name_key(job.schedule.title)))
  }
}

// A service keeps its job's trailer and title, so that it still makes sense if the job is removed.
pub data Service {
  job_id: Text,
  trailer_id: Text,
  title: JobTitle,
  done_at: Moment,
  note: ServiceNote,
  signed: Stamp,
  struck_out: Stamp? = none,
}

pub data ServiceIndexes { trailer: store.Index<Text>, job: store.Index<(Text, Moment)> }

pub ServiceIndexes is store.Indexes<Text, Service> {
  fn add_keys(edit self, _id: Text, service: Service) {
    @trailer.add(service.trailer_id)
    if service.struck_out is none { @job.add((service.job_id, service.done_at)) }
  }
}

pub data Plan { journey: Journey } where journey.departure < journey.arrival

pub data Report { trailer_id: Text, fault: Fault, severity: Severity, stamp: Stamp }

// `struck_out` undoes the repair that's just before it.
pub type Act =
  | raised
  | lowered(Reason)
  | dismissed(Reason)
  | repaired(RepairNote)
  | struck_out
  | marked_as_repeat(picked_id: Text)

// Something that has been done about a defect.
pub data Step { id: Text, stamp: Stamp, act: Act }

// `severity` is as it stands now, and the report keeps what was chosen then. In the same way, a
// repeat's `kept_id` is the defect that it's under now, and its last step keeps the one picked
// then.
pub data Defect {
  report: Report,
  severity: Severity,
  steps: List<Step> = [],
  claimed: Stamp? = none,
  kept_id: Text? = none,
}
  where (claimed is none or leave_it_open(steps))
    and (kept_id is none or steps.last()?.act is some(:marked_as_repeat(_)))

fn leave_it_open(steps: [Step]) -> Bool {
  steps.last()?.act is not some(:dismissed(_) | :repaired(_) | :marked_as_repeat(_))
}

pub fn Defect.is_open(self) -> Bool { leave_it_open(@steps) }

pub fn Defect.add_step(edit self, edit tx: saved_state.Tx, take act: Act) {
  @steps.push(Step { id: tx.new_id(), stamp: stamp(tx), act })
}

// `last_repair` has the id of that step, and so goes by when it was signed off.
pub data DefectIndexes {
  trailer: store.Index<Text>,
  open: store.Index<Text>,
  last_repair: store.Index<Text>,
  kept: store.Index<Text>,
}

pub DefectIndexes is store.Indexes<Text, Defect> {
  fn add_keys(edit self, _id: Text, defect: Defect) {
    @trailer.add(defect.report.trailer_id)
    if defect.is_open() { @open.add(defect.report.trailer_id) }
    if defect.kept_id is some(id) { @kept.add(id) }
    if defect.steps.last_where(it => it.act is :repaired(_)) is some(step) {
      @last_repair.add(step.id)
    }
  }
}

pub type Defects = store.Table<Text, Defect, store.InMemory, DefectIndexes>

// Everyone who can sign in may see all of these rows. Each table is keyed by id.
pub type State {
  pub names: store.Table<Text, UserName> = store.Table(),
  pub trailers: store.Table<Text, Trailer, store.InMemory, TrailerIndexes> = store.Table(),
  pub trips: store.Table<Text, Trip, store.InMemory, TripIndexes> = store.Table(),
  pub jobs: store.Table<Text, Job, store.InMemory, JobIndexes> = store.Table(),
  pub services: store.Table<Text, Service, store.InMemory, ServiceIndexes> = store.Table(),
  pub defects: Defects = store.Table(),

  // A plan goes once it's logged or cancelled, so there are few enough for a call to read them all.
  pub plans: store.Table<Text, Plan> = store.Table(),
}

pub State is store.Tables

pub const database = saved_state.Database<State>.new()

// Users sign in with an email address that they've shown is theirs. Their session is in a cookie.
pub const store_options: saved_state.Options = saved_state.Options {
  members: members.Options {
    token_transport: :cookie,
    names: :confirmed_emails,
    top_role: Role.manager.rank(),  // This lets one manager remove another who has left.
  },
}

pub State is saved_state.Stored {
  keeps_members = true
  keeps_jobs = true
  staff_role = Role.manager.rank()  // An export that takes `Staff` is only for managers.

  fn rules(before: State, after: State, edit tx: saved_state.Tx) {
    // A new table won't compile until it's listed here, as a reminder to give it rules.
    State { names: _, trailers: _, trips: _, jobs: _, services: _, defects: _, plans: _ } = after

    // ## People and trailers

    kept_names = tx.keeps_rule(
      "only a manager changes a name",
      rules.only_manager_names_people(before, after, tx),
    )
    proved require kept_names

    kept_free_names = tx.keeps_rule(
      "nobody is given another member's name",
      rules.new_names_are_free(before, after, tx),
    )
    proved require kept_free_names

    kept_trailers = tx.keeps_rule(
      "only a manager changes a trailer, and nobody erases one",
      rules.only_manager_changes_trailers(before, after, tx),
    )
    proved require kept_trailers

    // ## Trips

    kept_own_trips = tx.keeps_rule(
      "a driver changes only their own trips",
      rules.drivers_change_only_own_trips(before, after, tx),
    )
    proved require kept_own_trips

    kept_past_trips =
      tx.keeps_rule("no trip is dated in the future", rules.trips_have_happened(before, after, tx))
    proved require kept_past_trips

    kept_old_trips = tx.keeps_rule(
      "no trip is given an arrival over 14 days old unless that was confirmed",
      rules.old_arrivals_are_confirmed(before, after, tx),
    )
    proved require kept_old_trips

    kept_new_trips = tx.keeps_rule(
      "a new trip says who logged it, and has no history",
      rules.new_trips_have_no_history(before, after, tx),
    )
    proved require kept_new_trips

    kept_trip_history = tx.keeps_rule(
      "a trip is never erased, and keeps what it said before",
      rules.trips_keep_their_history(before, after, tx),
    )
    proved require kept_trip_history

    // ## The workshop

    kept_schedules =
      tx.keeps_rule("only a manager sets jobs", rules.only_manager_sets_jobs(before, after, tx))
    proved require kept_schedules

    kept_job_trailers = tx.keeps_rule(
      "a job stays with the trailer that it was set for",
      rules.jobs_stay_with_their_trailers(before, after),
    )
    proved require kept_job_trailers

    kept_past_jobs = tx.keeps_rule(
      "no job was last done in the future",
      rules.jobs_were_last_done_in_the_past(before, after, tx),
    )
    proved require kept_past_jobs

    kept_job_starts = tx.keeps_rule(
      "a job that counts from a sign-off keeps its last done and its extra km",
      rules.signed_off_jobs_keep_their_start(before, after),
    )
    proved require kept_job_starts

    kept_claimed_jobs =
      tx.keeps_rule("a claimed job isn't removed", rules.claimed_jobs_stay(before, after))
    proved require kept_claimed_jobs

    kept_claims = tx.keeps_rule(
      "mechanics claim jobs for themselves, and never take another's",
      rules.claims_are_respected(before, after, tx),
    )
    proved require kept_claims

    kept_sign_offs = tx.keeps_rule(
      "only the mechanic who has claimed a job signs it off",
      rules.only_claimant_signs_off(before, after, tx),
    )
    proved require kept_sign_offs

    kept_single_sign_offs =
      tx.keeps_rule("a claim gets one sign-off", rules.a_claim_gets_one_sign_off(before, after))
    proved require kept_single_sign_offs

    kept_matching_sign_offs = tx.keeps_rule(
      "a new sign-off names its job's trailer and title, and isn't struck out",
      rules.sign_offs_match_their_jobs(before, after),
    )
    proved require kept_matching_sign_offs

    kept_sign_off_order = tx.keeps_rule(
      "a sign-off isn't dated before its job was last done",
      rules.sign_offs_are_in_order(before, after),
    )
    proved require kept_sign_off_order

    kept_services = tx.keeps_rule(
      "a sign-off is never edited or erased, and only its mechanic or a manager strikes it out",
      rules.sign_offs_stand(before, after, tx),
    )
    proved require kept_services

    // ## Plans

    kept_future_plans = tx.keeps_rule(
      "no trip is planned to arrive in the past",
      rules.plans_are_ahead(before, after, tx),
    )
    proved require kept_future_plans

    kept_own_plans = tx.keeps_rule(
      "a driver changes only their own plans",
      rules.drivers_change_only_own_plans(before, after, tx),
    )
    proved require kept_own_plans

    kept_safe_plans = tx.keeps_rule(
      "a trailer that's off the road is added to no plan",
      rules.plans_gain_no_unsafe_trailer(before, after),
    )
    proved require kept_safe_plans

    // ## Defects

    kept_reports = tx.keeps_rule(
      "a defect begins as a report by the user, now, on a trailer that's in service",
      rules.new_defects_are_just_reports(before, after, tx),
    )
    proved require kept_reports

    kept_defect_records = tx.keeps_rule(
      "a defect's record is never reworded or erased",
      rules.defects_keep_their_record(before, after, tx),
    )
    proved require kept_defect_records

    kept_defect_steps = tx.keeps_rule(
      "each step on a defect is taken by someone who may, and does just what it says",
      rules.defect_steps_are_allowed(before, after, tx),
    )
    proved require kept_defect_steps

    kept_off_the_road = tx.keeps_rule(
      "only a repair or a manager's reason puts a trailer back on the road",
      rules.unsafe_defects_are_answered(before, after, tx),
    )
    proved require kept_off_the_road

    kept_defect_claims = tx.keeps_rule(
      "mechanics claim defects for themselves, and never take another's",
      rules.defect_claims_are_respected(before, after, tx),
    )
    proved require kept_defect_claims

    kept_repeats = tx.keeps_rule(
      "a driver never marks a repeat, and one only moves along with its kept defect",
      rules.repeats_move_only_by_marking(before, after, tx),
    )
    proved require kept_repeats

    kept_distances = tx.keeps_rule(
      "a change to a defect changes nothing that a distance comes from",
      rules.defects_leave_distances_alone(before, after),
    )
    proved require kept_distances

    // ## Retired trailers

    kept_retirements = tx.keeps_rule(
      "a trailer joins no trip that left after it was retired",
      rules.trips_left_before_retirement(before, after),
    )
    proved require kept_retirements

    // ## What's true of all the rows

    // `invariants` tests the rows that a change edits. These say what follows for all of them.
    if not tx.skips_proof {
      proved require if no_trailer_is_on_two_trips(before) { no_trailer_is_on_two_trips(after) }
      proved require if no_trailer_is_booked_twice(before) { no_trailer_is_booked_twice(after) }
      proved require if no_retired_trailer_is_needed(before) { no_retired_trailer_is_needed(after) }
      proved require if every_repeat_has_its_kept_defect(before) {
        every_repeat_has_its_kept_defect(after)
      }
    }
  }

  fn invariants(before: State, after: State, edit checks: saved_state.Checks) {
    kept_lengths =
      checks.keeps_rule("no trip lasts over 30 days", rules.trips_are_not_too_long(before, after))
    proved require kept_lengths

    // This walks the `trailer` index, so it's a second opinion on what `rules` proves of the trips.
    checks.guard_rule(
      "a trip's trailers exist, and are on no other trip at the time",
      rules.trips_have_their_trailers(before, after),
    )

    kept_bookings = checks.keeps_rule(
      "a plan's trailers are in service, and are booked on no other at the time",
      rules.plans_have_their_trailers(before, after),
    )
    proved require kept_bookings

    kept_workshop = checks.keeps_rule(
      "a claimed job's trailer is in service",
      rules.claimed_jobs_are_in_service(before, after),
    )
    proved require kept_workshop

    kept_repair_bay = checks.keeps_rule(
      "a claimed defect's trailer is in service",
      rules.claimed_defects_are_in_service(before, after),
    )
    proved require kept_repair_bay

    checks.guard_rule(
      "a repeat is under a defect of its own trailer that isn't a repeat",
      rules.repeats_have_their_kept_defects(before, after),
    )

    kept_fleet = checks.keeps_rule(
      "a trailer isn't retired while it's booked or has a claimed job or defect",
      rules.needed_trailers_stay(before, after),
    )
    proved require kept_fleet
  }
}
