// Planning a trip, reading its forecast, and logging it once it has been driven.
import calls { Edit, Seen }
import test_tabs { BrowserTab, css, role }
import server/scenarios { becomes_true, wait }
import ../../share/journey { Journey }
import ../../share/trailer_details { TrailerDetails }
import ../depot { Depot, add_trailer, hour, open_depot, run }
import ../main { play }
import ../outlooks
import ../plans
import ../trailers
import ../trips

with scenarios, test_tabs

// T1 has 600 km left on its brakes and is overdue for grease. T2 has 1,500 km left, T3 has 4,000
// km, and T4 has no jobs.
fn worn_depot() -> Depot {
  yard = open_depot()
  _ = add_trailer(yard.manager, "T4")
  yard.set_job(yard.t1, "Brakes", 1_000)
  yard.set_job(yard.t1, "Grease", 300)
  yard.set_job(yard.t2, "Tyres", 1_900)
  yard.set_job(yard.t3, "Tyres", 4_000)
  _ = yard.drive(400, -10, -5, [yard.t1, yard.t2])
  yard
}

// ## Planning, forecasts and spares

test "a plan shows where each job falls due, and which spares would make it" {
  play(() => {
    yard = worn_depot()
    tab = yard.dee.open_tab("/plans/{yard.plan(1_500, 20, 40, [yard.t1])}")
    expect tab.texts(css(".falling-due li"))
      == ["Grease is due before it leaves", "Brakes falls due 600 km in"]
    expect tab.texts(css(".spares a")) == ["T3", "T4"]
    expect tab.texts(css(".spares small"))
      == ["It arrives with 2,500 km to its next job.", "It has no jobs set."]
    tab.click("Why not the others?")
    expect tab.texts(css(".ruled-out a, .ruled-out small"))
      == ["T2", "Tyres falls due 1,500 km in."]

    yard.service(yard.t1, "Grease", 0)
    expect becomes_true(5s, () => tab.is_visible("Grease falls due 300 km in"))
    expect tab.attribute(css(".clear"), "style") == "width: 20%;"
    expect tab.attribute(css(".post:last-child"), "style") == "left: 40%;"
  })
}

test "a trailer whose job falls due on arrival is no spare, which leaves nothing to swap in" {
  play(() => {
    yard = open_depot()
    yard.set_job(yard.t3, "Grease", 1_500)
    tab = yard.dee.open_tab("/plans/{yard.plan(1_500, 24, 38, [yard.t1, yard.t2])}")
    expect tab.is_visible("No spare trailer could make the whole journey.")
    expect not tab.screen().contains("Swap")
    tab.click("Why not the others?")
    expect tab.texts(css(".ruled-out a, .ruled-out small"))
      == ["T3", "Grease falls due 1,500 km in."]
  })
}

test "a driver swaps in a spare, and then cancels the plan" {
  play(() => {
    yard = worn_depot()
    tab = yard.dee.open_tab("/plans/{yard.plan(1_000, 20, 40, [yard.t1, yard.t2])}")
    expect tab.texts(css(".road .flagged")) == ["T1"]
    tab.click("Swap T1")
    tab.click("T3 · Flat top")
    expect tab.texts(css(".road a")) == ["T3", "T2"] and tab.count(css(".flagged")) == 0
    expect tab.texts(css(".spares a")) == ["T4"]
    tab.click("Cancel plan")
    tab.click("Cancel it")
    expect tab.is_visible("No trips are planned.")
  })
}

test "the forecast follows a plan as it's typed, and as it's changed" {
  play(() => {
    tab = worn_depot().dee.open_tab("/plans")
    tab.click("Plan a trip")
    tab.click("Alice Springs to Darwin")
    tab.type("Departure", "2027-03-02T06:00")
    tab.type("Arrival", "2027-03-03T06:00")
    expect tab.texts(css(".spares a")) == ["T3", "T2", "T4"]
    tab.click(role(:checkbox, "T2"))
    expect tab.texts(css(".outlook p")) == ["It arrives with 1,100 km to its next job."]
    tab.click("Save plan")

    tab.click("Change")
    tab.type("Distance in km", "4000")
    expect tab.texts(css(".falling-due li, .outlook p")) == ["Tyres falls due 1,500 km in"]
    expect tab.texts(css(".spares a")) == ["T4"]
    tab.click("Save plan")
    expect tab.texts(css(".facts dd"))[0] == "4,000 km" and tab.texts(css(".flagged")) == ["T2"]
  })
}

test "a plan counts its jobs, offers spares of the same kind first, and says why others are out" {
  play(() => {
    yard = worn_depot()
    _ = yard.manager.send(Server.trailers.add(TrailerDetails { number: "A1", kind: :tanker }))
    _ = yard.plan(1_000, -1, 20, [yard.t1])
    _ = yard.plan(50, 5, 6, [yard.t2])
    yard.claim_job(yard.t3, "Tyres")
    tab = yard.manager.open_tab("/plans")
    expect tab.texts(css(".plan .badge"))
      == ["2 jobs fall due", "Due to have left", "No job falls due"]
    tab.click(css(".plan:first-child h3 a"))
    expect tab.texts(css(".outlook .badge")) == ["2 jobs fall due"]
    tab.click("Why not the others?")
    expect tab.texts(css(".ruled-out small"))
      == ["It's booked from Alice Springs to Darwin at that time.", "It's in the workshop now."]
    tab.click("Swap T1")
    expect tab.texts(role(:menuitem)) == ["T4 · Flat top", "A1 · Tanker"]
  })
}

test "a mechanic gets no form for planning a trip" {
  play(() => {
    tab = open_depot().mick.open_tab("/plans/new")
    expect tab.count(css("form")) == 0
    expect tab.is_visible("Only drivers and the workshop manager can plan trips.")
  })
}

// ## The list of plans

test "plans are listed as they leave, and one that's past its time still counts" {
  play(() => {
    yard = worn_depot()
    later = yard.plan(900, 50, 60, [yard.t2])
    _ = yard.plan(1_000, 1, 2, [yard.t2])
    wait(3h)
    tab = yard.dan.open_tab("/plans")
    expect tab.texts(css(".plan p"))
      == ["1 Mar 2027, 10:00 am · 1,000 km · Dee", "3 Mar 2027, 11:00 am · 900 km · Dee"]
    expect tab.texts(css(".plan .badge"))
      == ["No job falls due", "Waiting to be logged", "1 job falls due"]

    tab.click("Workshop")
    tab.click("Needed for Darwin by 3 Mar 2027, 11:00 am")
    expect tab.address() == "/plans/{later}" and tab.is_visible("Tyres falls due 500 km in")
    expect tab.is_visible("It has 1,000 km of planned trips before this one.")
    expect tab.count(css("main button")) == 0
  })
}

test "many plans go on over pages, and a driver starts with just their own next two" {
  play(() => {
    yard = open_depot()
    _ = yard.dan.send(Server.plans.add(run(yard.dan_id, 999, 1, 2, [yard.t2])))
    for n in reverse 1..=24 { _ = yard.plan(n, 2 * n, 2 * n + 1, [yard.t1]) }
    tab = yard.dee.open_tab("/trips")
    expect distances_planned(tab) == ["1 km", "2 km"]
    tab.click("Plans")
    expect distances_planned(tab) == ["999 km"] + List.filled_by(23, i => "{i + 1} km")
    tab.click("Next page")
    expect distances_planned(tab) == ["24 km"] and tab.address() == "/plans?page=2"
    tab.visit("/plans?page=9")
    expect distances_planned(tab) == ["24 km"]
  })
}

fn distances_planned(tab: BrowserTab) -> List<Text> {
  tab.texts(css(".plan p")).map(line => Text(line.split_text(" · ").list()[1]))
}

// ## Logging a plan

test "a driver is led to log their planned trip from its plan, which uses the plan up" {
  play(() => {
    yard = worn_depot()
    _ = yard.plan(1_000, 1, 20, [yard.t2, yard.t3])
    wait(30h)
    expect yard.dan.open_tab("/trips").count(css(".plan")) == 0
    tab = yard.dee.open_tab("/trips")
    expect tab.is_visible("Waiting to be logged")
    tab.click("Log a trip")
    tab.click("Log it from the plan")
    expect tab.value("Distance in km") == "1000" and tab.value("Arrival") == ""
    tab.type("Departure", "2027-03-01T12:00")
    tab.type("Arrival", "2027-03-02T09:00")
    tab.set_network(each(:ok, :lost_reply(1)))
    tab.click("Log trip")
    wait(45s)
    expect tab.address() == "/trips" and tab.count(css(".plan")) == 0
    expect yard.distances() == [400, 1_400, 1_000, 0]
  })
}

test "the manager is led to a driver's plan too" {
  play(() => {
    yard = open_depot()
    id = yard.plan(1_000, 1, 20, [yard.t2])
    wait(30h)
    tab = yard.manager.open_tab("/trips/new")
    tab.type("Driver", "Dee")
    tab.click("Log it from the plan")
    expect tab.address() == "/plans/{id}/log"
  })
}

test "whoever logs a trip is offered each plan that it could be, if they may log that" {
  set_time_limit(3m)
  play(() => {
    yard = open_depot()
    id = yard.plan(1_000, 1, 20, [yard.t1, yard.t2])
    _ = yard.plan(1_000, 100, 120, [yard.t1, yard.t2])
    wait(each(10h, 30h))
    (writer, driver) = each(("Dee", "Dee"), ("Dan", "Dan"), ("Manager", "Dee"), ("Manager", "Dan"))
    client = match writer {
      "Dee" => yard.dee
      "Dan" => yard.dan
      else => yard.manager
    }

    (tab, ticked) = (client.open_tab("/trips/new"), each("T2", "T3"))
    if writer == "Manager" { tab.type("Driver", driver) }
    tab.click(ticked)
    is_offered = writer != "Dan" and (driver == "Dee" or ticked == "T2")
    offers = css(".alert a")
    expect tab.count(offers) == if is_offered { 1 } else { 0 }
    expect not is_offered or tab.attribute(offers, "href") == "/plans/{id}/log"
  })
}

test "a plan that's moved while it's being logged isn't used up without a warning" {
  play(() => {
    yard = open_depot()
    (planned, moved) =
      (run(yard.dee_id, 1_000, 1, 5, [yard.t1]), run(yard.dee_id, 1_000, 100, 105, [yard.t2]))
    id = yard.dee.send(Server.plans.add(planned))
    wait(9h)
    tab = yard.manager.open_tab("/plans/{id}/log")
    tab.type("Departure", "2027-03-01T10:00")
    tab.type("Arrival", "2027-03-01T14:00")
    _ = yard.dee.send(Server.plans.update(id, Edit.of(planned, moved)))
    wait(5s)
    tab.click("Log trip")
    expect yard.distances() == [0, 0, 0]
    expect yard.dee.send(Server.outlooks.one(id)).shown.journey == moved
    expect tab.has_text(
      css("main"),
      "The plan says: Alice Springs to Darwin · 1,000 km · Dee · T2 · 5 Mar 2027",
    )
    expect tab.has_text(css("form"), "this has changed since you opened it")

    // Having been told, they may still say that this was the plan's trip.
    tab.click("Log trip")
    expect yard.distances() == [1_000, 0, 0]
  })
}

// ## Plans that are left behind
// A plan whose trip was logged afresh goes on counting, so the screens have to point it out.

const badge = "May already be logged"

// Returns Dee's plan, which ends in an hour, and next week's. Both have T2, with 3,000 km to go.
fn plan_two_trips(yard: Depot) -> (Text, Text) {
  yard.set_job(yard.t2, "Brakes", 3_000)
  (yard.plan(1_000, -10, 1, [yard.t2]), yard.plan(1_500, 168, 188, [yard.t2]))
}

test "a plan that Dan drove looks logged, and is named in the next forecast until it's cancelled" {
  play(() => {
    yard = open_depot()
    (dees, next) = plan_two_trips(yard)
    dans = yard.dan.send(Server.trips.log(run(yard.dan_id, 1_000, -10, -1, [yard.t2])))
    cab = yard.dan.open_tab("/plans/{dees}")
    expect cab.is_visible(badge) and not cab.is_visible("Cancel plan")
    cab.click(css(".lookalikes a"))
    expect cab.address() == "/trips/{dans}"

    office = yard.manager.open_tab("/plans/{next}")
    expect office.is_visible("Brakes falls due 1,000 km in")
    expect office.texts(css(".doubtful a, .doubtful small"))
      == ["Alice Springs to Darwin", "28 Feb 2027, 11:00 pm · 1,000 km · Dee · T2"]
    office.click(css(".doubtful a"))
    expect office.address() == "/plans/{dees}"
    office.click("Cancel plan")
    office.click("Cancel it")
    office.visit("/plans/{next}")
    expect office.is_visible("Makes the distance") and office.count(css(".doubtful")) == 0
    expect office.is_visible("It arrives with 500 km to its next job.")
  })
}

// These are the hours of a trip, beside a plan from -10 to -4.
table Timing | from: Int | to: Int | overlaps: Bool {
  before     | -12       | -10     | false
  over_start | -12       | -9      | true
  within     | -8        | -6      | true
  around     | -12       | -2      | true
  over_end   | -5        | -2      | true
  after      | -4        | -2      | false
}

test "every screen says that a plan looks logged just while a trip has one of its trailers in its times" {
  set_time_limit(3m)
  play(() => {
    yard = open_depot()
    yard.set_job(yard.t1, "Brakes", 900)
    id = yard.plan(1_000, 10, 16, [yard.t1, yard.t2])
    wait(20h)
    timing = each(Timing.all)
    (train, is_shared) = each<(List<Text>, Bool)>(
      ([yard.t1, yard.t2], true),
      ([yard.t3, yard.t2], true),
      ([yard.t3], false),
    )
    trip = run(yard.dan_id, 100, 20 + timing.from, 20 + timing.to, train)
    trip_id = yard.dan.send(Server.trips.log(trip))
    tab = yard.dee.open_tab("/")
    for is_struck_out in [false, true] {
      if is_struck_out {
        yard.dan.send(Server.trips.strike_out(trip_id, Seen.of(trip)))
      }

      looks_logged = timing.overlaps and is_shared and not is_struck_out
      for address in [
        "/plans",
        "/trips",
        "/trips/new",
        "/workshop",
        "/plans/{id}/log",
        "/plans/{id}",
      ] {
        tab.visit(address)
        expect tab.is_visible(badge) == looks_logged
      }

      expect tab.count(css(".lookalikes a")) == if looks_logged { 1 } else { 0 }
    }
  })
}

test "a forecast names an earlier plan just while that looks logged or is past its time" {
  set_time_limit(3m)
  play(() => {
    yard = open_depot()
    (dees, next) = plan_two_trips(yard)
    (earlier, elsewhere) = (yard.plan(10, -20, 1, [yard.t1]), yard.plan(10, 168, 188, [yard.t3]))
    _ = yard.drive(1_000, -20, -10, [yard.t2])
    _ = yard.drive(1_000, -10, 0, [yard.t3])
    dans = run(yard.dan_id, 1_000, -10, -1, [yard.t2])
    dans_id = yard.dan.send(Server.trips.log(dans))
    (looks_logged, is_past) = (each(true, false), each(true, false))
    if not looks_logged {
      yard.dan.send(Server.trips.strike_out(dans_id, Seen.of(dans)))
    }

    if is_past { wait(2h) }

    tab = yard.dee.open_tab(each("/plans/{next}", "/plans/{next}/edit"))
    expect tab.count(css(".doubtful a")) == if looks_logged or is_past { 1 } else { 0 }
    expect tab.is_visible(badge) == looks_logged and tab.is_visible("Past its time") == is_past

    // It counts in full either way.
    expect tab.is_visible("It has 1,000 km of planned trips before this one.")
    for id in [dees, earlier, elsewhere] {
      tab.visit("/plans/{id}")
      expect tab.count(css(".doubtful")) == 0
    }
  })
}

// ## Two people at once
// Two people can have the same plan open, and what one does mustn't wipe out the other's change.

type Action = change | swap | cancel | log

// Does all but the last press, and returns that button's label.
fn begin(tab: BrowserTab, action: Action) -> Text {
  match action {
    :change => {
      tab.click("Change")
      tab.type("To", "Katherine")
      "Save plan"
    }
    :swap => {
      tab.click("Swap T1")
      "T3 · Flat top"
    }
    :cancel => {
      tab.click("Cancel plan")
      "Cancel it"
    }
    :log => {
      tab.click("Log as driven")
      tab.type("Departure", "2027-03-01T01:00")
      tab.type("Arrival", "2027-03-01T08:00")
      "Log trip"
    }
  }
}

test "whatever is done to a plan is stopped if someone else has just changed it" {
  set_time_limit(3m)
  play(() => {
    yard = open_depot()
    planned = run(yard.dee_id, 1_000, -8, 1, [yard.t1])
    id = yard.dee.send(Server.plans.add(planned))
    tab = yard.dee.open_tab("/plans/{id}")
    button = begin(tab, each(Action.change, Action.swap, Action.cancel, Action.log))
    changed = each(
      Journey { ..planned, km: 1_400 },
      Journey { ..planned, trailer_ids: [yard.t1, yard.t2] },
      Journey { ..planned, departure: hour(100), arrival: hour(109) },
    )

    // The change comes either before the press, or while that's on its way.
    is_on_its_way = each(false, true)
    if is_on_its_way {
      tab.set_network(:late_request(2s))
      tab.click(button)
    }

    _ = yard.manager.send(Server.plans.update(id, Edit.of(planned, changed)))
    wait(5s)
    if not is_on_its_way { tab.click(button) }
    expect yard.distances() == [0, 0, 0]
    expect yard.dee.send(Server.outlooks.one(id)).shown.journey == changed
  })
}
