// Compares the server with a plain model, as things are entered and put right in any order. The
// times are drawn from a few hours, so that many of them tie or overlap.
import random
import extra/data_table { Query }
import server/scenarios
import ../../share/journey { Journey }
import ../../share/schedule { Schedule }
import ../board { Board, Lane }
import ../depot { hour, open_depot, run }
import ../forecast { Forecast, Outlook, Proposal }
import ../history
import ../jobs
import ../main { play }
import ../outlooks
import ../trailers
import ./paper { Paper }
import ./steps { DefectStep, Model }

with scenarios

test "every distance matches a plain model" {
  set_time_limit(3m)
  seed = each(0..8)
  play(() => {
    var model = Model(open_depot()), dice = random.new(seed)
    fleet = model.paper.trailers.keys()
    brakes = Schedule { title: "Brakes", every_km: 1_000, last_done: hour(-1_000) }
    for id in fleet { model.set_job(id, brakes) }
    for _ in 0..60 {
      (start, pick, ticks) = (dice.below(20) - 30, dice.below(100), dice.below(7) + 1)
      train = [0, 1, 2].filter(i => (ticks >> i) % 2 == 1).map(i => fleet[i])
      trip = run(model.yard.dee_id, dice.below(900) + 1, start, start + dice.below(3) + 1, train)
      trip_id = picked(model.paper.trips.keys(), pick)
      sign_off_id = picked(model.paper.sign_offs.keys(), pick)
      match dice.below(9) {
        0..=2 => model.log(trip)
        3..=4 => if trip_id is some(id) { model.correct(id, trip) }
        5 => if trip_id is some(id) { model.strike_out_trip(id) }
        6..=7 => model.service(model.paper.jobs.keys()[pick % 3], hour(start))
        else => if sign_off_id is some(id) { model.strike_out_sign_off(id) }
      }

      compare_trailers(model)
    }
  })
}

test "a sign-off for just now is questioned exactly when the model has trips since the claim" {
  set_time_limit(3m)
  seed = each(0..4)
  play(() => {
    var model = Model(open_depot()), dice = random.new(seed)
    for id in model.paper.trailers.keys() { model.set_job(id, drawn_schedule(edit dice, -12)) }
    for _ in 0..80 {
      model.let_an_hour_pass()
      (start, pick) = (model.hours - 3 - dice.below(4), dice.below(60))
      trip = drawn_run(model, edit dice, start)
      trip_id = picked(model.paper.trips.keys(), pick)
      job_id = picked(model.paper.jobs.keys(), pick) else never
      match dice.below(10) {
        0..=3 => model.log(trip)
        4 => if trip_id is some(id) { model.correct(id, trip) }
        5 => if model.paper.trips.keys().last() is some(id) { model.strike_out_trip(id) }
        6 => model.hand_back(job_id)
        _ if model.paper.job(job_id).is_claimed() => model.sign_off_now(job_id, pick % 2 == 0)
        else => model.claim_job(job_id)
      }

      compare_trailers(model)
    }
  })
}

test "every figure and refusal matches a plain model of the whole depot" {
  set_time_limit(5m)
  play_at_random(each(0..8))
}

// Defects keep trailers off plans, so the runs above have none.
test "they still match as defects come and go" {
  set_time_limit(5m)
  play_at_random(each(0..6), has_defects: true)
}

test "they still match as defects are marked as repeats" {
  set_time_limit(5m)
  play_at_random(each(0..4), has_defects: true, has_repeats: true)
}

fn play_at_random(seed: Int, has_defects: Bool = false, has_repeats: Bool = false) {
  play(() => {
    var model = Model(open_depot()), dice = random.new(seed)
    model.add_trailer("T4", 50_000)
    for id in model.paper.trailers.keys() { model.set_job(id, drawn_schedule(edit dice, -12)) }
    for _ in 0..150 {
      if has_repeats and dice.below(2) == 0 {
        change_repeats(edit model, edit dice)
      } else if has_defects and dice.below(2) == 0 {
        change_defects(edit model, edit dice)
      } else if dice.below(3) == 0 {
        change_plans(edit model, edit dice)
      } else {
        change_records(edit model, edit dice)
      }

      compare_trailers(model)
      compare_history(model, picked(model.paper.trailers.keys(), dice.below(100)) else never)
      compare_board(model)
      compare_plans(model)
      compare_preview(model, drawn_plan(model, edit dice), dice.below(100))
    }
  })
}

// ## Drawing a step

fn picked(ids: [Text], pick: Int) -> Text? {
  if ids.is_empty() { none } else { ids[pick % ids.size] }
}

// Distances are in hundreds, so that a job often reaches its distance exactly.
fn drawn_schedule(edit dice: random.Rng, done: Int) -> Schedule {
  Schedule {
    title: ["Brakes", "Grease", "Tyres"][dice.below(3)],
    every_km: 500 + 500 * dice.below(3),
    last_done: hour(done),
    unlogged_km: 100 * dice.below(5),
  }
}

fn drawn_run(model: Model, edit dice: random.Rng, start: Int) -> Journey {
  var fleet = model.paper.trailers.keys()
  dice.shuffle(edit fleet)
  fleet.truncate(1 + dice.below(2))
  run(model.yard.dee_id, 100 + 100 * dice.below(5), start, start + 1 + dice.below(3), fleet)
}

fn drawn_plan(model: Model, edit dice: random.Rng) -> Journey {
  start = model.hours - 3 + dice.below(10)
  drawn_run(model, edit dice, start)
}

fn change_plans(edit model: Model, edit dice: random.Rng) {
  (planned, pick) = (drawn_plan(model, edit dice), dice.below(60))
  id = picked(model.paper.plans.keys(), pick) else return model.plan(planned)
  saved = model.paper.plan(id)
  match dice.below(12) {
    0..=4 => model.plan(planned)
    5 => model.change_plan(id, planned)
    6 => model.change_plan(id, Journey {
      ..saved,
      km: planned.km,
      trailer_ids: planned.trailer_ids,
    })
    7..=9 => model.swap(id, planned.trailer_ids[0])
    10 => model.cancel(id)
    else => model.log_as_driven(id, Journey { ..saved, km: planned.km })
  }
}

fn change_records(edit model: Model, edit dice: random.Rng) {
  (past, pick) = (model.hours + 1 - dice.below(14), dice.below(60))
  (trip, schedule) = (drawn_run(model, edit dice, past), drawn_schedule(edit dice, past))
  trailer_id = picked(model.paper.trailers.keys(), pick) else never
  trip_id = picked(model.paper.trips.keys(), pick)
  job_id = picked(model.paper.jobs.keys(), pick)
  claimed_id = picked(model.paper.jobs.keys().filter(id => model.paper.job(id).is_claimed()), pick)
  sign_off_id = picked(model.paper.sign_offs.keys(), pick)
  match dice.below(27) {
    0..=4 => model.log(trip)
    5..=6 => if trip_id is some(id) { model.correct(id, trip) }
    7 => if trip_id is some(id) { model.strike_out_trip(id) }
    8..=9 => model.set_job(trailer_id, schedule)
    10 => if job_id is some(id) { model.edit_job(id, schedule) }
    11 => if job_id is some(id) {
      Schedule { last_done, unlogged_km, .. } = model.paper.job(id).schedule
      model.edit_job(id, Schedule { ..schedule, last_done, unlogged_km })
    }
    12 => if job_id is some(id) { model.remove_job(id) }
    13 => if job_id is some(id) { model.claim_job(id) }
    14 => if job_id is some(id) { model.hand_back(id) }
    15 => if claimed_id is some(id) { model.sign_off(id, hour(past)) }
    16..=17 => if job_id is some(id) { model.service(id, hour(past)) }
    18 => if sign_off_id is some(id) { model.strike_out_sign_off(id) }
    19 => model.set_retired(trailer_id, true)
    20..=21 => model.set_retired(trailer_id, false)
    22..=23 => model.let_an_hour_pass()
    else => enter_late(edit model, edit dice, trip_id)
  }
}

fn change_defects(edit model: Model, edit dice: random.Rng) {
  (ids, pick) = (model.paper.defects.keys(), dice.below(60))
  open_id = picked(ids.filter(id => model.paper.defect(id).is_open()), pick)
  repaired_id = picked(ids.filter(id => model.paper.defect(id).repair_id is not none), pick)
  step = DefectStep.all[dice.below(6)]
  match dice.below(12) {
    0..=2 => model.report(picked(model.paper.trailers.keys(), pick) else never, dice.below(2) == 0)
    3..=7 => if open_id is some(id) { model.take_step(id, step) }
    8 => if picked(ids, pick) is some(id) { model.take_step(id, step) }
    9..=10 => if open_id is some(id) {
      model.take_step(id, :claim_it)
      model.take_step(id, :sign_off)
    }
    else => if repaired_id is some(id) { model.strike_out_repair(id) }
  }
}

// Most markings are of two open defects of one trailer, and the rest are of any two.
fn change_repeats(edit model: Model, edit dice: random.Rng) {
  trailer_id = picked(model.paper.trailers.keys(), dice.below(60)) else never
  repeat_ids = model.paper.defects.keys().filter(id => model.paper.defect(id).same_as is not none)
  if dice.below(5) == 0 and picked(repeat_ids, dice.below(60)) is some(id) {
    return model.take_step(id, :raise)
  }

  var ids = model.paper.open_defect_ids(trailer_id)
  if ids.size < 2 + dice.below(2) { return model.report(trailer_id, dice.below(3) == 0) }
  if dice.below(4) == 0 { ids = model.paper.defects.keys() }
  model.mark(ids[dice.below(ids.size)], ids[dice.below(ids.size)])
}

// Logs or corrects a trip that arrived about 14 days ago.
fn enter_late(edit model: Model, edit dice: random.Rng, trip_id: Text?) {
  trip = drawn_run(model, edit dice, model.hours - 14 * 24 - dice.below(6))
  confirmed = [none, some(trip.departure), some(trip.arrival)][dice.below(3)]
  if trip_id is some(id) and dice.below(2) == 0 {
    model.correct(id, trip, confirmed: confirmed)
  } else {
    model.log(trip, confirmed: confirmed)
  }
}

// ## Comparing

fn compare_trailers(model: Model) {
  (paper, reader) = (model.paper, model.yard.mo)
  fleet = reader.send(Server.trailers.list())
  expect fleet.map(it => it.id).sorted() == paper.trailers.keys().sorted()
  for trailer in fleet {
    job_ids = paper.job_ids(trailer.id)
    kms_left = job_ids.map(id => paper.km_left(id)).sorted()
    expect trailer.total_km == paper.odometer(trailer.id)
    expect trailer.condition == paper.condition(trailer.id)
    expect trailer.is_off_the_road == paper.is_off_the_road(trailer.id)
    expect trailer.km_to_next_job
      == if paper.is_retired(trailer.id) { none } else { kms_left.min() }

    shown = reader.send(Server.jobs.of_trailer(trailer.id))
    expect shown.map(job => job.id).sorted() == job_ids.sorted()
    expect shown.map(job => job.wear.km_left()) == kms_left
    for job in shown {
      expect job.wear.km_left() == paper.km_left(job.id)
      expect job.wear.every_km == paper.job(job.id).schedule.every_km
      expect job.last_done == paper.last_done(job.id).0
    }
  }
}

fn compare_history(model: Model, trailer_id: Str) {
  (paper, reader) = (model.paper, model.yard.mo)
  expect reader.send(Server.trailers.one(trailer_id)).total_km == paper.odometer(trailer_id)
  entries = reader.send(Server.history.of_trailer(trailer_id, Query { page_size: 100 })).rows
  expect entries.map(entry => entry.at).reversed().is_sorted()
  expect entries.count(entry => entry.event is :trip(_))
    == paper.trips.count((_, trip) => trip.trailer_ids.has(trailer_id))
  expect entries.count(
    entry => entry.event is :defect(_) or (entry.event is :sign_off(it) and it.kind is :repair(_))
  ) == paper.defects.values().filter(it => it.trailer_id == trailer_id).sum(it => it.entry_count)
  expect model.yard.defects(trailer_id).map(it => (it.id, it.repeats.map(repeat => repeat.id)))
    == paper.open_defect_ids(trailer_id).map(id => (id, paper.repeat_ids(id)))
  for entry in entries {
    expect entry.total_km == paper.odometer_at(trailer_id, entry.at)
  }
}

fn compare_board(model: Model) {
  paper = model.paper
  Board { jobs: entries, defects, looks_logged_ids, .. } =
    model.yard.mo.send(Server.board.current())
  expect entries.map(entry => entry.job.id).sorted()
    == paper.jobs.keys().filter(id => paper.lane(id) is not none).sorted()
  for entry in entries {
    expect entry.lane == paper.lane(entry.job.id)
    expect entry.needed_for?.plan_id == paper.needed_for(entry.job.id)
    if entry.needed_for is some(need) {
      expect looks_logged_ids.has(need.plan_id) == paper.looks_logged(need.plan_id)
    }

    expect entry.job.wear.km_left() == paper.km_left(entry.job.id)
  }

  expect entries.map(entry => paper.place_on_board(entry.job.id)).is_sorted()
  for lane in Lane.all {
    expect defects.filter(it => it.lane == lane).map(it => it.defect.id) == paper.defects_in(lane)
  }

  for entry in defects {
    expect entry.defect.repeats.map(it => it.id) == paper.repeat_ids(entry.defect.id)
    expect entry.needed_for?.plan_id == paper.first_plan_id(entry.defect.id)
    if entry.needed_for is some(need) {
      expect looks_logged_ids.has(need.plan_id) == paper.looks_logged(need.plan_id)
    }
  }
}

fn compare_plans(model: Model) {
  (paper, reader) = (model.paper, model.yard.mo)
  listed = model.yard.listed_plans()
  expect listed.map(plan => plan.id).sorted() == paper.plans.keys().sorted()
  expect listed.map(plan => paper.plan(plan.id).departure).is_sorted()
  for plan in listed {
    shown = reader.send(Server.outlooks.one(plan.id))
    expect shown.shown.journey == paper.plan(plan.id)
      and shown.forecast.train == plan.forecast.train
    compare_forecast(paper, plan.id, paper.plan(plan.id), shown.forecast)
    expect plan.lookalikes.map(trip => trip.id).sorted() == paper.lookalike_ids(plan.id)
    expect shown.lookalikes == plan.lookalikes
  }

  for plan in model.yard.dee.send(Server.outlooks.to_log()) {
    expect plan.looks_logged == paper.looks_logged(plan.id)
  }
}

// Half of these are for a new plan, and the rest for a change to one.
fn compare_preview(model: Model, planned: Journey, pick: Int) {
  plan_id = if pick < 50 { picked(model.paper.plans.keys(), pick) } else { none }
  Journey { km, departure, arrival, trailer_ids, .. } = planned
  call = Server.outlooks.preview(plan_id, Proposal { km, departure, arrival, trailer_ids })
  compare_forecast(model.paper, plan_id else "", planned, model.yard.dee.send(call))
  named = model.yard.dee.send(Server.outlooks.doubtful(plan_id, departure, trailer_ids))
  expect named.map(plan => plan.id).sorted()
    == model.paper.doubtful_ids(plan_id else "", planned, hour(model.hours))
}

fn compare_forecast(paper: Paper, plan_id: Str, planned: Journey, shown: Forecast) {
  fleet = paper.trailers.keys().sorted()
  spare_ids = fleet.filter(id => paper.is_spare(id, plan_id, planned))
  expect ids(shown.train) == planned.trailer_ids.sorted()
  expect ids(shown.spares) == spare_ids
  expect ids(shown.ruled_out) == fleet.filter(
    id => not (planned.trailer_ids.has(id) or spare_ids.has(id) or paper.is_retired(id))
  )

  for outlook in shown.train + shown.spares + shown.ruled_out {
    id = outlook.trailer.id
    expect outlook.falling_due.map(due => (due.job_id, due.after_km)).sorted()
      == paper.falling_due(id, plan_id, planned)
    expect outlook.is_off_the_road == paper.is_off_the_road(id)
    expect outlook.defects.map(it => (it.id, it.severity is :unsafe))
      == paper.open_defect_ids(id).map(it => (it, paper.defect(it).is_unsafe))
    for defect in outlook.defects {
      repeat_ids = if planned.trailer_ids.has(id) { paper.repeat_ids(defect.id) } else { [] }
      expect defect.repeats.map(it => (it.id, it.severity is :unsafe))
        == repeat_ids.map(it => (it, paper.defect(it).is_unsafe))
    }

    expect outlook.planned_km == paper.km_planned(id, plan_id, planned)
    expect outlook.km_left_on_arrival
      == paper.job_ids(id)
        .map(job_id => paper.km_left(job_id) - outlook.planned_km - planned.km)
        .min()
  }
}

fn ids(shown: [Outlook]) -> List<Text> { shown.map(outlook => outlook.trailer.id).sorted() }
