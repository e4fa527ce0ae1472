// The repeating jobs that the manager sets for each trailer.
import calls { Edit, Seen }
import unicode
import server/backend { Tx, User }
import ../share/journey { clock_slack }
import ../share/schedule { Schedule, Wear }
import ./access
import ./journeys
import ./journeys { TrailerTag }
import ./state { Job, State }
import ./upkeep
import ./upkeep { JobStatus }

pub data ShownJob {
  key id: Text,
  trailer: TrailerTag,
  schedule: Schedule,
  last_done: Moment,
  wear: Wear,
}

pub fn show(db: State, status: JobStatus) -> ShownJob {
  JobStatus { id, job, start, wear } = status
  ShownJob {
    id,
    trailer: journeys.tag(db, job.trailer_id),
    schedule: job.schedule,
    last_done: start.at,
    wear,
  }
}

export query of_trailer(_user: User, db: State, trailer_id: Text) -> List<ShownJob> {
  upkeep.jobs_of(db, trailer_id).map(status => show(db, status))
}

// Each trailer gets a job of its own, which can then be changed by itself.
export mutation add(
  _user: User,
  edit db: State,
  edit tx: Tx,
  trailer_ids: List<Text>,
  schedule: Schedule,
) {
  access.writer(tx).permit(:manage)
  if trailer_ids.is_empty() { fail journeys.trailer_refusal("Tick at least one trailer.") }
  for trailer_id in trailer_ids {
    if not db.trailers.has(trailer_id) { fail calls.not_found("There's no such trailer.") }
    (id, job) = (tx.new_id(), Job { trailer_id, schedule })
    check_schedule(db, tx.now, id, job)
    db.jobs.insert(id, job)
  }
}

export mutation update(
  _user: User,
  edit db: State,
  edit tx: Tx,
  id: Text,
  change: Edit<Schedule>,
) -> Schedule {
  var job = access.writer(tx).job_to_set(db, id)
  job.schedule = change.over(job.schedule)
  check_schedule(db, tx.now, id, job)
  db.jobs.put(id, job)
  job.schedule
}

export mutation remove(_user: User, edit db: State, edit tx: Tx, id: Text, seen: Seen<Schedule>) {
  job = access.writer(tx).job_to_set(db, id)
  seen.check_unchanged(job.schedule)
  db.jobs.remove(id)
}

fn check_schedule(db: State, now: Moment, id: Str, job: Job) {
  if job.schedule.last_done > now + clock_slack {
    fail calls.invalid("That's in the future. Say when it was last done.", field: "last_done")
  }

  title_key = (copy job.trailer_id, unicode.name_key(job.schedule.title))
  if db.jobs.find(it => it.title, title_key) is some((other_id, _)) and other_id != id {
    number = journeys.number_of(db, job.trailer_id)
    fail calls.invalid("{number} already has a job with that name.", field: "title")
  }
}
