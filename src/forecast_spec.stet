// What a forecast has to say, going by the saved rows. Like reckoning.stet, this never runs, and
// forecaster.stet is proved against it.
import ./defects
import ./forecast
import ./forecast { Forecast, OpenDefect, Outlook, Proposal, proposal }
import ./reckoning
import ./state { Defect, State }

pub spec fn all_exist(trailer_ids: [Text], db: State) -> Bool {
  every id in trailer_ids { db.trailers.row(id) is not none }
}

// It's true of that plan, and has each of the plan's own trailers.
pub spec fn is_forecast_of(plan_id: Text, shown: Forecast, db: State) -> Bool {
  db.plans.row(plan_id) is some(plan)
    and is_right_forecast(shown, db, plan_id, proposal(plan.journey))
    and every id in plan.journey.trailer_ids {
      if db.trailers.row(id) is not none {
        any it in shown.train { it.trailer.id == id }
      }
    }
}

pub spec fn covers_the_fleet(shown: Forecast, db: State, plan_id: Str?, trip: Proposal) -> Bool {
  every id: Text {
    if db.trailers.row(id) is not none { is_covered(id, shown, db, plan_id, trip) }
  }
}

// All that it shows is true.
pub spec fn is_right_forecast(shown: Forecast, db: State, plan_id: Str?, trip: Proposal) -> Bool {
  (every it in shown.train + shown.spares + shown.ruled_out {
    has_right_figures(it, db, plan_id, trip) and has_its_defects(it, db, trip)
  })
    and (every it in shown.train { trip.trailer_ids.has(it.trailer.id) })
    and every it in shown.spares { is_spare(db, it.trailer.id, plan_id, trip) }
}

// It doesn't leave this trailer out of the train, or out of the spares.
pub spec fn is_covered(
  id: Text,
  shown: Forecast,
  db: State,
  plan_id: Str?,
  trip: Proposal,
) -> Bool {
  (if trip.trailer_ids.has(id) {
    any it in shown.train { it.trailer.id == id }
  })
    and if is_spare(db, id, plan_id, trip) {
      any it in shown.spares { it.trailer.id == id }
    }
}

// It warns of just the jobs that fall due by arrival, says where, and says how far the nearest is
// from due on arrival, and how far the trailer has to go on earlier plans.
pub spec fn has_right_figures(shown: Outlook, db: State, plan_id: Str?, trip: Proposal) -> Bool {
  opaque
  shown.planned_km == reckoning.km_planned(db, shown.trailer.id, plan_id, trip.departure)
    and (every id: Text {
      if db.jobs.row(id) is some(job) and job.trailer_id == shown.trailer.id {
        left = reckoning.km_left_on_leaving(db, id, job, plan_id, trip.departure)
        (shown.km_left_on_arrival is some(least) and least <= left - trip.km)
          and if left <= trip.km {
            any due in shown.falling_due { due.job_id == id }
          }
      }
    })
    and (every due in shown.falling_due {
      db.jobs.row(due.job_id) is some(job)
        and job.trailer_id == shown.trailer.id
        and reckoning.km_left_on_leaving(db, due.job_id, job, plan_id, trip.departure) <= trip.km
        and due.after_km
          == max(0, reckoning.km_left_on_leaving(db, due.job_id, job, plan_id, trip.departure))
    })
    and if shown.km_left_on_arrival is some(least) {
      any id: Text {
        db.jobs.row(id) is some(job)
          and job.trailer_id == shown.trailer.id
          and least == reckoning.km_left_on_leaving(db, id, job, plan_id, trip.departure) - trip.km
      }
    }
}

pub spec fn has_its_defects(shown: Outlook, db: State, trip: Proposal) -> Bool {
  opaque
  are_open_defects(shown.defects, db, shown.trailer.id, trip)
    and shown.is_off_the_road == reckoning.is_off_the_road(db, shown.trailer.id)
}

// They're just the trailer's open defects, each as it stands. Only in the train do they come with
// their repeats.
pub spec fn are_open_defects(
  shown: [OpenDefect],
  db: State,
  trailer_id: Text,
  trip: Proposal,
) -> Bool {
  opaque
  (every it in shown {
    db.defects.row(it.id) is some(defect)
      and reckoning.is_open_on(defect, trailer_id)
      and it.fault == defect.report.fault
      and it.severity == defect.severity
      and it.is_claimed == (defect.claimed is not none)
      and if trip.trailer_ids.has(trailer_id) {
        defects.are_repeats_of(it.repeats, db, it.id)
      } else {
        it.repeats.is_empty()
      }
  })
    and every id: Text {
      if db.defects.row(id) is some(defect) and reckoning.is_open_on(defect, trailer_id) {
        any it in shown { it.id == id }
      }
    }
}

pub spec fn is_spare(db: State, trailer_id: Text, plan_id: Str?, trip: Proposal) -> Bool {
  opaque
  db.trailers.row(trailer_id) is some(trailer)
    and trailer.retired_at is none
    and not trip.trailer_ids.has(trailer_id)
    and not reckoning.is_off_the_road(db, trailer_id)
    and not reckoning.is_under_repair(db, trailer_id)
    and forecast.is_unbooked(trailer_id, reckoning.other_plans(db, plan_id), trip)
    and every id: Text {
      if db.jobs.row(id) is some(job) and job.trailer_id == trailer_id {
        job.claimed is none
          and reckoning.km_left_on_leaving(db, id, job, plan_id, trip.departure) > trip.km
      }
    }
}

// Whatever else a forecast says, it offers no trailer that has an open unsafe defect, and a plan
// that has that trailer says so, in the reporter's words.
pub proof fn no_plan_hides_an_unsafe_defect(
  db: State,
  plan_id: Text,
  shown: Forecast,
  id: Text,
  defect: Defect,
) {
  spec trailer_id = defect.report.trailer_id

  require is_forecast_of(plan_id, shown, db), db.trailers.row(trailer_id) is not none
  require db.defects.row(id) == defect, reckoning.keeps_off_the_road(defect, trailer_id)

  claim every it in shown.spares { it.trailer.id != trailer_id }
  claim if db.plans.row(plan_id) is some(plan) and plan.journey.trailer_ids.has(trailer_id) {
    any it in shown.train {
      it.trailer.id == trailer_id
        and it.is_off_the_road
        and any named in it.defects { named.fault == defect.report.fault }
    }
  }
}
