// Makes a forecast from the saved rows, by gathering the facts that forecast.stet works on.
import extra/text_order
import ../share/journey { Journey }
import ./access
import ./defects
import ./forecast
import ./forecast { Candidate, Forecast, JobWear, OpenDefect, Outlook, Proposal, proposal }
import ./forecast_spec {
  all_exist, are_open_defects, has_its_defects, has_right_figures, is_covered, is_right_forecast,
  is_spare,
}
import ./journeys
import ./reckoning
import ./state { State }
import ./timetable
import ./upkeep
import ./upkeep { JobStatus }

part proofs/forecaster

pub fn is_offered(db: State, trailer_id: Text, plan_id: Text, plan: Journey) -> Bool {
  claim if succeeds { result == is_spare(db, trailer_id, plan_id, proposal(plan)) }

  found = among(db, [trailer_id], plan_id, proposal(plan))
  found.spares.any(it => it.trailer.id == trailer_id)
}

// The forecast has only these trailers. `plan_id` is the plan that it's for, or would replace.
pub fn among(db: State, trailer_ids: [Text], plan_id: Str?, trip: Proposal) -> Forecast {
  claim succeeds == all_exist(trailer_ids, db)
  claim if succeeds { is_right_forecast(result, db, plan_id, trip) }
  claim if succeeds {
    every id in trailer_ids { is_covered(id, result, db, plan_id, trip) }
  }

  fleet = candidates(db, trailer_ids, trip)
  others = timetable.other_plans(db, plan_id)
  found = forecast.forecast(fleet, others, trip)
  proof forecasts_agree(found, fleet, others, db, plan_id, trip)
  found
}

fn candidates(db: State, trailer_ids: [Text], trip: Proposal) -> List<Candidate> {
  claim succeeds == all_exist(trailer_ids, db)
  claim if succeeds {
    every it in result { is_saved(it, db, trip) }
  }

  claim if succeeds {
    every id in trailer_ids {
      any it in result { it.trailer.id == id }
    }
  }

  var fleet = trailer_ids.map(id => candidate(db, id, trip))
  text_order.sort_by(edit fleet, it => it.trailer.number)
  fleet
}

fn candidate(db: State, id: Text, trip: Proposal) -> Candidate {
  claim succeeds == (db.trailers.row(id) is not none)
  claim if succeeds { result.trailer.id == id and is_saved(result, db, trip) }

  trailer = access.trailer(db, id)
  Candidate {
    trailer: journeys.tag(db, id),
    kind: trailer.details.kind,
    is_retired: trailer.retired_at is not none,
    jobs: upkeep.jobs_of(db, id).map(job_wear),
    defects: open_defects(db, id, trip),
  }
}

fn open_defects(db: State, trailer_id: Text, trip: Proposal) -> List<OpenDefect> {
  claim are_open_defects(result, db, trailer_id, trip)

  defects.open_on(db, trailer_id).map(((id, defect)) => OpenDefect {
    id,
    fault: defect.report.fault,
    severity: defect.severity,
    is_claimed: defect.claimed is not none,
    repeats: if trip.trailer_ids.has(trailer_id) { defects.repeats_of(db, id) } else { [] },
  })
}

pub fn job_wear(status: JobStatus) -> JobWear {
  JobStatus { id, job, wear, .. } = status
  JobWear { id, title: job.schedule.title, wear, is_claimed: job.claimed is not none }
}
