// Shows that what forecast.stet proves of the facts that it's given is also true of the saved rows.
part of forecaster

spec fn is_saved_job(given: JobWear, trailer_id: Str, db: State) -> Bool {
  db.jobs.row(given.id) is some(job)
    and job.trailer_id == trailer_id
    and given.is_claimed == (job.claimed is not none)
    and given.wear.every_km == job.schedule.every_km
    and given.wear.run_km == reckoning.km_run(db, given.id, job)
}

spec fn is_saved(given: Candidate, db: State, trip: Proposal) -> Bool {
  opaque
  db.trailers.row(given.trailer.id) is some(trailer)
    and given.is_retired == (trailer.retired_at is not none)
    and are_open_defects(given.defects, db, given.trailer.id, trip)
    and (every job in given.jobs { is_saved_job(job, given.trailer.id, db) })
    and every id: Text {
      if db.jobs.row(id)?.trailer_id == given.trailer.id {
        any job in given.jobs { job.id == id }
      }
    }
}

proof fn distances_agree(
  given: JobWear,
  trailer_id: Str,
  plans: [Journey],
  db: State,
  plan_id: Str?,
  trip: Proposal,
) {
  require is_saved_job(given, trailer_id, db),
    is_permutation(plans, reckoning.other_plans(db, plan_id))
  claim db.jobs.row(given.id) is some(job)
    and forecast.left_on_arrival(given, trailer_id, plans, trip)
      == reckoning.km_left_on_leaving(db, given.id, job, plan_id, trip.departure) - trip.km
}

proof fn spares_agree(
  given: Candidate,
  plans: [Journey],
  db: State,
  plan_id: Str?,
  trip: Proposal,
) {
  require is_saved(given, db, trip), is_permutation(plans, reckoning.other_plans(db, plan_id))
  claim forecast.can_stand_in(given, plans, trip) == is_spare(db, given.trailer.id, plan_id, trip)

  prove every it in given.jobs {
    db.jobs.row(it.id) is some(job)
      and forecast.left_on_arrival(it, given.trailer.id, plans, trip)
        == reckoning.km_left_on_leaving(db, it.id, job, plan_id, trip.departure) - trip.km
  } by {
    distances_agree(it, given.trailer.id, plans, db, plan_id, trip)
  }

  prove forecast.is_unbooked(given.trailer.id, plans, trip)
    == forecast.is_unbooked(given.trailer.id, reckoning.other_plans(db, plan_id), trip)
}

proof fn outlooks_agree(
  shown: Outlook,
  given: Candidate,
  plans: [Journey],
  db: State,
  plan_id: Str?,
  trip: Proposal,
) {
  require is_saved(given, db, trip), is_permutation(plans, reckoning.other_plans(db, plan_id))
  require forecast.is_outlook_of(shown, given, plans, trip)
  claim has_right_figures(shown, db, plan_id, trip) and has_its_defects(shown, db, trip)

  prove every it in given.jobs {
    db.jobs.row(it.id) is some(job)
      and forecast.left_on_arrival(it, given.trailer.id, plans, trip)
        == reckoning.km_left_on_leaving(db, it.id, job, plan_id, trip.departure) - trip.km
  } by {
    distances_agree(it, given.trailer.id, plans, db, plan_id, trip)
  }
}

proof fn forecasts_agree(
  shown: Forecast,
  fleet: [Candidate],
  plans: [Journey],
  db: State,
  plan_id: Str?,
  trip: Proposal,
) {
  require every it in fleet { is_saved(it, db, trip) }
  require is_permutation(plans, reckoning.other_plans(db, plan_id))
  require forecast.follows_from(shown, fleet, plans, trip)
  claim is_right_forecast(shown, db, plan_id, trip)
  claim every it in fleet { is_covered(it.trailer.id, shown, db, plan_id, trip) }

  prove every it in fleet {
    forecast.can_stand_in(it, plans, trip) == is_spare(db, it.trailer.id, plan_id, trip)
  } by {
    spares_agree(it, plans, db, plan_id, trip)
  }

  prove every one in shown.train + shown.spares + shown.ruled_out {
    every it in fleet {
      if forecast.is_outlook_of(one, it, plans, trip) {
        has_right_figures(one, db, plan_id, trip) and has_its_defects(one, db, trip)
      }
    }
  } by {
    outlooks_agree(one, it, plans, db, plan_id, trip)
  }
}
