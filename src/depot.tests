// The small depot that most scenes start from.
import calls { Seen }
import time
import server/scenarios { TestClient }
import ../share/defect { Severity }
import ../share/journey { Journey }
import ../share/schedule { Schedule }
import ../share/trailer_details { TrailerDetails }
import ./account { signed_in }
import ./defects { DefectCard, ShownDefect }
import ./jobs { JobCard, ShownJob }
import ./outlooks { ShownPlan }
import ./people { invited }
import ./plans
import ./repairs
import ./repeats
import ./trailers
import ./trips
import ./workshop

// Dee and Dan drive, and Mick and Mo are mechanics. The trailers T1 to T3 have no distance yet.
pub data Depot {
  manager: TestClient,
  dee: TestClient,
  dan: TestClient,
  mick: TestClient,
  mo: TestClient,
  dee_id: Text,
  dan_id: Text,
  mick_id: Text,
  t1: Text,
  t2: Text,
  t3: Text,
}

pub fn open_depot() -> Depot {
  manager = signed_in("manager")
  ((dee, dee_id), (dan, dan_id)) = (invited("Dee"), invited("Dan"))
  ((mick, mick_id), (mo, _)) = (invited("Mick", :mechanic), invited("Mo", :mechanic))
  (t1, t2, t3) =
    (add_trailer(manager, "T1"), add_trailer(manager, "T2"), add_trailer(manager, "T3"))
  Depot { manager, dee, dan, mick, mo, dee_id, dan_id, mick_id, t1, t2, t3 }
}

// T1's "Brakes" is every 1,000 km, and was last done on 1 February.
pub fn depot_with_brakes() -> Depot {
  yard = open_depot()
  yard.set_job(yard.t1, "Brakes", 1_000, last_done: -28 * 24)
  yard
}

pub fn add_trailer(manager: TestClient, number: Str) -> Text {
  manager.send(Server.trailers.add(TrailerDetails { number }))
}

// Hours are counted from the start of a scene, so those in the past are negative.
pub fn hour(n: Int) -> Moment {
  (time.parse("2027-03-01T09:00:00Z") else panic("that's a time")) + 1h * n
}

pub fn run(
  driver_id: Str,
  km: Int,
  departure: Int,
  arrival: Int,
  trailer_ids: List<Text>,
) -> Journey {
  Journey {
    driver_id,
    origin: "Alice Springs",
    destination: "Darwin",
    km,
    departure: hour(departure),
    arrival: hour(arrival),
    trailer_ids,
  }
}

// Has Dee log a trip, and returns its id.
pub fn Depot.drive(self, km: Int, departure: Int, arrival: Int, trailer_ids: List<Text>) -> Text {
  @dee.send(Server.trips.log(run(@dee_id, km, departure, arrival, trailer_ids)))
}

// Has Dee plan a trip, and returns its id.
pub fn Depot.plan(self, km: Int, departure: Int, arrival: Int, trailer_ids: List<Text>) -> Text {
  @dee.send(Server.plans.add(run(@dee_id, km, departure, arrival, trailer_ids)))
}

// The plans from every page of the list.
pub fn Depot.listed_plans(self) -> List<ShownPlan> {
  first = @mick.send(Server.outlooks.list(1))
  var plans = copy first.plans
  for page in 2..first.page_count + 1 { plans.extend(@mick.send(Server.outlooks.list(page)).plans) }
  plans
}

// How far each trailer has gone, in the order of their numbers.
pub fn Depot.distances(self) -> List<Int> {
  @mick.send(Server.trailers.list()).map(trailer => trailer.total_km)
}

// `last_done` is an hour, which by default is before any of a scene's trips.
pub fn Depot.set_job(self, trailer_id: Str, title: Str, every_km: Int, last_done: Int = -1_000) {
  @manager.send(Server.jobs.add([trailer_id], Schedule {
    title,
    every_km,
    last_done: hour(last_done),
  }))
}

pub fn Depot.job(self, trailer_id: Str, title: Str) -> ShownJob {
  shown = @mick.send(Server.jobs.of_trailer(trailer_id))
  shown.first_where(job => job.schedule.title == title) else panic("there's no such job")
}

pub fn Depot.card(self, trailer_id: Str, title: Str) -> Seen<JobCard> {
  Seen.of(@job(trailer_id, title).card)
}

// Has Mick claim a job.
pub fn Depot.claim_job(self, trailer_id: Str, title: Str) {
  @mick.send(Server.workshop.claim_job(@card(trailer_id, title)))
}

// Has Mick claim a job, and sign it off as done at that hour.
pub fn Depot.service(self, trailer_id: Str, title: Str, done: Int) {
  @claim_job(trailer_id, title)
  @mick.send(Server.workshop.sign_off(@card(trailer_id, title), hour(done), ""))
}

// Has Dee report a defect, unless `by` is someone else, and returns its id.
pub fn Depot.report(
  self,
  trailer_id: Str,
  fault: Str,
  severity: Severity,
  by: TestClient? = none,
) -> Text {
  (by else @dee).send(Server.defects.report(trailer_id, fault, severity))
}

pub fn Depot.defects(self, trailer_id: Str) -> List<ShownDefect> {
  @mick.send(Server.defects.of_trailer(trailer_id))
}

// The card of an open defect.
pub fn Depot.defect_card(self, trailer_id: Str, id: Str) -> Seen<DefectCard> {
  Seen.of(@defects(trailer_id).first_where(it => it.id == id)?.card else panic("it isn't open"))
}

// Has Mick claim a defect.
pub fn Depot.claim_defect(self, trailer_id: Str, id: Str) {
  @mick.send(Server.repairs.claim_defect(@defect_card(trailer_id, id)))
}

// Has Mick claim a defect and sign it off.
pub fn Depot.repair(self, trailer_id: Str, id: Str, note: Str) {
  @claim_defect(trailer_id, id)
  @mick.send(Server.repairs.sign_off(@defect_card(trailer_id, id), note))
}

// Has Mick mark a defect as a repeat.
pub fn Depot.mark(self, trailer_id: Str, id: Str, kept_id: Str) {
  @mick.send(Server.repeats.mark(@defect_card(trailer_id, id), @defect_card(trailer_id, kept_id)))
}

// The words of each open defect, followed by those of its repeats.
pub fn Depot.faults(self, trailer_id: Str) -> List<Text> {
  @defects(trailer_id).map(it => ([it.fault] + it.repeats.map(repeat => repeat.fault)).join(" + "))
}

pub fn Depot.is_off_the_road(self, trailer_id: Str) -> Bool {
  @mick.send(Server.trailers.one(trailer_id)).is_off_the_road
}
