// Claiming a job, handing it back and signing it off.
import calls { Seen }
import server/backend { Tx, User }
import ../share/journey { clock_slack }
import ../share/schedule { ServiceNote, unconfirmed_trips }
import ./access
import ./distance
import ./jobs
import ./jobs { JobCard }
import ./journeys
import ./logbook
import ./reckoning
import ./state { Job, Service, State }
import ./upkeep
import ./work

export mutation claim_job(_user: User, edit db: State, edit tx: Tx, seen: Seen<JobCard>) {
  id = seen.value.job_id
  var job = access.writer(tx).job_to_work_on(db, id, :claim_it)
  seen.check_unchanged(
    jobs.card(db, id, job),
    message: "That job has just been signed off or changed. Have another look.",
  )
  work.check_is_in_service(db, job.trailer_id)
  job.claimed = state.stamp(tx)
  db.jobs.put(id, job)
}

export mutation hand_back(_user: User, edit db: State, edit tx: Tx, seen: Seen<JobCard>) {
  id = seen.value.job_id
  var job = access.writer(tx).job_to_work_on(db, id, :hand_back)
  seen.check_unchanged(jobs.card(db, id, job))
  job.claimed = none
  db.jobs.put(id, job)
}

// `done_at` is none for work that has just been finished. `confirmed_question` is what the person
// has been asked, and has said yes to, so they're asked again if its figures have changed.
export mutation sign_off(
  _user: User,
  edit db: State,
  edit tx: Tx,
  seen: Seen<JobCard>,
  done_at: Moment?,
  note: ServiceNote,
  confirmed_question: Text? = none,
) {
  // The job then counts from the time that was given, with nothing carried over. "Just now" is no
  // earlier than it was last done.
  claim if succeeds {
    db.jobs.row(seen.value.job_id) is some(job)
      and reckoning.count_from(db, seen.value.job_id, job)
        == (done_at else max(old tx.now, reckoning.count_from(old db, seen.value.job_id, job).0), 0)
  }

  // No trip since the claim is dropped from the count without the mechanic's say.
  claim if succeeds and done_at is none and (old db).jobs.row(seen.value.job_id) is some(job) {
    not reckoning.has_left_since_claim(old db, job)
      or (confirmed_question is not none
        and confirmed_question == question_about_trips(old db, job))
  }

  // Work that has just been finished is never refused over a time that a fast clock gave.
  claim if done_at is none
      and (old db).jobs.row(seen.value.job_id) is some(job)
      and access.writer(old tx).may_work_on(job.claimed, :sign_off)
      and seen.value == jobs.card(old db, seen.value.job_id, job)
      and (not reckoning.has_left_since_claim(old db, job)
        or confirmed_question == question_about_trips(old db, job))
      and reckoning.count_from(old db, seen.value.job_id, job).0 <= old tx.now + clock_slack {
    succeeds
  }

  job_id = seen.value.job_id
  var job = access.writer(tx).job_to_work_on(db, job_id, :sign_off)
  seen.check_unchanged(jobs.card(db, job_id, job))
  if done_at is none
      and question_about_trips(db, job) is some(question)
      and confirmed_question != question {
    fail calls.invalid(question).with_code(unconfirmed_trips)
  }

  last_done = upkeep.start_of(db, job_id, job).at  // A fast clock may have put this ahead of now.
  service = Service {
    job_id,
    trailer_id: job.trailer_id,
    title: job.schedule.title,
    done_at: done_at else max(tx.now, last_done),
    note,
    signed: state.stamp(tx),
  }

  check_time(service.done_at, last_done, tx.now)
  db.services.insert(tx.new_id(), service)
  job.claimed = none
  db.jobs.put(job_id, job)
}

// The work may have been done before these trips, and only the mechanic knows.
fn question_about_trips(db: State, job: Job) -> Text? {
  claim (result is not none) == reckoning.has_left_since_claim(db, job)

  claimed = try job.claimed
  legs = logbook.legs_of(db, job.trailer_id).filter(leg => leg.departure >= claimed.at)
  if legs.is_empty() { return none }
  (number, km) = (journeys.number_of(db, job.trailer_id), distance.total_km(legs).with_commas())
  (trips, they) = (legs.size.with_noun("trip", "trips"), if legs.size == 1 { "It" } else { "They" })
  "Since this job was claimed, {number} has run {km} km on {trips}. {they} won't count toward the next service."
}

fn check_time(done_at: Moment, last_done: Moment, now: Moment) {
  if done_at > now + clock_slack {
    fail calls.invalid("That's in the future. Sign a job off once it's done.", field: "done_at")
  }

  if done_at < last_done {
    fail calls.invalid("That's before this job was last done. Check the date.", field: "done_at")
  }
}
