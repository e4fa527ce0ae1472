// A plan whose trip was logged afresh goes on counting, so the screens have to point it out.
import test_tabs { css }
import server/scenarios
import ../depot { Depot, open_depot, run }
import ../main { play }
import ../trips

with scenarios, test_tabs

const mark = "May already be logged"

// Returns Dee's plan, which ends in an hour, and next week's. Both have T2, with 3,000 km to go.
fn plan_two_trips(yard: Depot) -> (Text, Text) {
  yard.set_job(yard.t2, "Brakes", 3_000)
  (yard.plan(1_000, -10, 1, [yard.t2]), yard.plan(1_500, 168, 188, [yard.t2]))
}

test "a plan that Dan drove is marked, and is named in the next forecast until it's cancelled" {
  play(() => {
    yard = open_depot()
    (dees, next) = plan_two_trips(yard)
    dans = yard.dan.send(Server.trips.log(run(yard.dan_id, 1_000, -10, -1, [yard.t2])))
    cab = yard.dan.open_tab("/plans/{dees}")
    expect cab.is_visible(mark) and not cab.is_visible("Cancel plan")
    cab.click(css(".lookalikes a"))
    expect cab.address() == "/trips/{dans}"

    office = yard.manager.open_tab("/plans/{next}")
    expect office.is_visible("Brakes falls due 1,000 km in")
    expect office.texts(css(".doubtful a, .doubtful small"))
      == ["Alice Springs to Darwin", "28 Feb 2027, 11:00 pm · 1,000 km · Dee · T2"]
    office.click(css(".doubtful a"))
    expect office.address() == "/plans/{dees}"
    office.click("Cancel plan")
    office.click("Cancel it")
    office.visit("/plans/{next}")
    expect office.is_visible("Makes the distance") and office.count(css(".doubtful")) == 0
    expect office.is_visible("It arrives with 500 km to its next job.")
  })
}
