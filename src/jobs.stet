// The repeating jobs that the manager sets for each trailer.
import calls { Edit, Seen }
import unicode
import server/backend { Tx, User }
import ../share/journey { clock_slack }
import ../share/schedule { Schedule, Wear, signed_off_refusal }
import ./access
import ./access { Actor, WorkAction }
import ./account
import ./account { Signature }
import ./journeys
import ./journeys { TrailerTag }
import ./reckoning
import ./state { Job, State }
import ./upkeep
import ./upkeep { JobStatus }
import ./work

// What a mechanic was looking at when they acted on a job. A job comes round again, so this names
// the last service to say which round it was.
pub data JobCard { job_id: Text, title: Text, last_service_id: Text?, mechanic_id: Text? }

pub fn card(db: State, job_id: Str, job: Job) -> JobCard {
  JobCard {
    job_id,
    title: job.schedule.title,
    last_service_id: upkeep.start_of(db, job_id, job).service_id,
    mechanic_id: job.claimed?.by_id,
  }
}

pub data ShownJob {
  key id: Text,
  card: JobCard,
  trailer: TrailerTag,
  schedule: Schedule,
  last_done: Moment,
  wear: Wear,
  claimed: Signature?,
  actions: List<WorkAction>,
}

pub fn show(db: State, actor: Actor, status: JobStatus) -> ShownJob {
  claim result.id == status.id and result.trailer.id == status.job.trailer_id
  claim result.last_done == status.start.at and result.wear == status.wear

  JobStatus { id, job, start, wear } = status
  ShownJob {
    id,
    card: card(db, id, job),
    trailer: journeys.tag(db, job.trailer_id),
    schedule: job.schedule,
    last_done: start.at,
    wear,
    claimed: job.claimed.map(stamp => account.signature(db, stamp)),
    actions: work.actions(db, actor, job.trailer_id, job.claimed),
  }
}

export query of_trailer(user: User, db: State, trailer_id: Text) -> List<ShownJob> {
  claim succeeds and every job in result {
    job.trailer.id == trailer_id and reckoning.are_figures_of(db, job.id, job.last_done, job.wear)
  }

  claim succeeds and every id: Text {
    if db.jobs.row(id)?.trailer_id == trailer_id {
      any job in result { job.id == id }
    }
  }

  upkeep.jobs_of(db, trailer_id).map(status => show(db, access.reader(user), status))
}

// Each trailer gets a job of its own, which can then be changed by itself.
export mutation add(
  _user: User,
  edit db: State,
  edit tx: Tx,
  trailer_ids: List<Text>,
  schedule: Schedule,
) {
  access.writer(tx).permit(:manage)
  if trailer_ids.is_empty() { fail journeys.trailer_refusal("Tick at least one trailer.") }
  for trailer_id in trailer_ids {
    invariant every id: Text {
      if (old db).jobs.row(id) is some(was) { db.jobs.row(id) == was }
    }

    invariant every id: Text {
      if (old db).jobs.row(id) is none and db.jobs.row(id) is some(added) {
        added.claimed is none
          and added.schedule.last_done <= tx.now + clock_slack
          and db.trailers.has(added.trailer_id)
      }
    }

    _ = access.trailer(db, trailer_id)
    (id, job) = (tx.new_id(), Job { trailer_id, schedule })
    check_schedule(db, tx.now, id, job)
    db.jobs.insert(id, job)
  }
}

export mutation update(
  _user: User,
  edit db: State,
  edit tx: Tx,
  id: Text,
  change: Edit<Schedule>,
) -> Schedule {
  // While a job counts from a sign-off, editing it never changes how far it has run.
  claim if succeeds
      and (old db).jobs.row(id) is some(was)
      and reckoning.counts_from_sign_off(old db, id, was) {
    db.jobs.row(id) is some(job)
      and reckoning.km_run(db, id, job) == reckoning.km_run(old db, id, was)
  }

  var job = access.writer(tx).job_to_set(db, id)
  schedule = change.over(job.schedule)
  keeps_start = schedule.last_done == job.schedule.last_done
    and schedule.unlogged_km == job.schedule.unlogged_km
  if not keeps_start and upkeep.start_of(db, id, job).service_id is not none {
    fail signed_off_refusal()
  }

  job.schedule = schedule
  check_schedule(db, tx.now, id, job)
  db.jobs.put(id, job)
  job.schedule
}

export mutation remove(_user: User, edit db: State, edit tx: Tx, id: Text, seen: Seen<Schedule>) {
  job = access.writer(tx).job_to_set(db, id)
  seen.check_unchanged(job.schedule)
  work.check_is_unclaimed(db, job.claimed, job.schedule.title)
  db.jobs.remove(id)
}

fn check_schedule(db: State, now: Moment, id: Str, job: Job) {
  if job.schedule.last_done > now + clock_slack {
    fail calls.invalid("That's in the future. Say when it was last done.", field: "last_done")
  }

  title_key = (copy job.trailer_id, unicode.name_key(job.schedule.title))
  if db.jobs.find(it => it.title, title_key) is some((other_id, _)) and other_id != id {
    number = journeys.number_of(db, job.trailer_id)
    fail calls.invalid("{number} already has a job with that name.", field: "title")
  }
}
