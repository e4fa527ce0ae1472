// A plan whose trip was logged afresh goes on counting, so the screens have to point it out.
import calls { Seen }
import test_tabs { css }
import server/scenarios { wait }
import ../depot { Depot, open_depot, run }
import ../main { play }
import ../trips

with scenarios, test_tabs

const mark = "May already be logged"

// Returns Dee's plan, which ends in an hour, and next week's. Both have T2, with 3,000 km to go.
fn plan_two_trips(yard: Depot) -> (Text, Text) {
  yard.set_job(yard.t2, "Brakes", 3_000)
  (yard.plan(1_000, -10, 1, [yard.t2]), yard.plan(1_500, 168, 188, [yard.t2]))
}

test "a plan that Dan drove is marked, and is named in the next forecast until it's cancelled" {
  play(() => {
    yard = open_depot()
    (dees, next) = plan_two_trips(yard)
    dans = yard.dan.send(Server.trips.log(run(yard.dan_id, 1_000, -10, -1, [yard.t2])))
    cab = yard.dan.open_tab("/plans/{dees}")
    expect cab.is_visible(mark) and not cab.is_visible("Cancel plan")
    cab.click(css(".lookalikes a"))
    expect cab.address() == "/trips/{dans}"

    office = yard.manager.open_tab("/plans/{next}")
    expect office.is_visible("Brakes falls due 1,000 km in")
    expect office.texts(css(".doubtful a, .doubtful small"))
      == ["Alice Springs to Darwin", "28 Feb 2027, 11:00 pm · 1,000 km · Dee · T2"]
    office.click(css(".doubtful a"))
    expect office.address() == "/plans/{dees}"
    office.click("Cancel plan")
    office.click("Cancel it")
    office.visit("/plans/{next}")
    expect office.is_visible("Makes the distance") and office.count(css(".doubtful")) == 0
    expect office.is_visible("It arrives with 500 km to its next job.")
  })
}

// These are the hours of a trip, beside a plan from -10 to -4.
table Timing | from: Int | to: Int | overlaps: Bool {
  before     | -12       | -10     | false
  over_start | -12       | -9      | true
  within     | -8        | -6      | true
  around     | -12       | -2      | true
  over_end   | -5        | -2      | true
  after      | -4        | -2      | false
}

test "every screen marks a plan just while a trip has one of its trailers in its times" {
  set_time_limit(3m)
  play(() => {
    yard = open_depot()
    yard.set_job(yard.t1, "Brakes", 900)
    id = yard.plan(1_000, 10, 16, [yard.t1, yard.t2])
    wait(20h)
    timing = each(Timing.all)
    (train, is_shared) = each<(List<Text>, Bool)>(
      ([yard.t1, yard.t2], true),
      ([yard.t3, yard.t2], true),
      ([yard.t3], false),
    )
    trip = run(yard.dan_id, 100, 20 + timing.from, 20 + timing.to, train)
    trip_id = yard.dan.send(Server.trips.log(trip))
    tab = yard.dee.open_tab("/")
    for is_struck_out in [false, true] {
      if is_struck_out {
        yard.dan.send(Server.trips.strike_out(trip_id, Seen.of(trip)))
      }

      is_marked = timing.overlaps and is_shared and not is_struck_out
      for address in [
        "/plans",
        "/trips",
        "/trips/new",
        "/workshop",
        "/plans/{id}/log",
        "/plans/{id}",
      ] {
        tab.visit(address)
        expect tab.is_visible(mark) == is_marked
      }

      expect tab.count(css(".lookalikes a")) == if is_marked { 1 } else { 0 }
    }
  })
}

test "a forecast names an earlier plan just while that's marked or past its time" {
  set_time_limit(3m)
  play(() => {
    yard = open_depot()
    (dees, next) = plan_two_trips(yard)
    (earlier, elsewhere) = (yard.plan(10, -20, 1, [yard.t1]), yard.plan(10, 168, 188, [yard.t3]))
    _ = yard.drive(1_000, -20, -10, [yard.t2])
    _ = yard.drive(1_000, -10, 0, [yard.t3])
    dans = run(yard.dan_id, 1_000, -10, -1, [yard.t2])
    dans_id = yard.dan.send(Server.trips.log(dans))
    (is_marked, is_past) = (each(true, false), each(true, false))
    if not is_marked {
      yard.dan.send(Server.trips.strike_out(dans_id, Seen.of(dans)))
    }

    if is_past { wait(2h) }

    tab = yard.dee.open_tab(each("/plans/{next}", "/plans/{next}/edit"))
    expect tab.count(css(".doubtful a")) == if is_marked or is_past { 1 } else { 0 }
    expect tab.is_visible(mark) == is_marked and tab.is_visible("Past its time") == is_past

    // It counts in full either way.
    expect tab.is_visible("It has 1,000 km of planned trips before this one.")
    for id in [dees, earlier, elsewhere] {
      tab.visit("/plans/{id}")
      expect tab.count(css(".doubtful")) == 0
    }
  })
}
