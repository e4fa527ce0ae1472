// A job that's signed off days after the work, as done just now, loses the trips in between.
import calls { Seen }
import test_tabs { BrowserTab, css }
import server/scenarios { TestClient, wait }
import ../../share/journey { Journey }
import ../depot { Depot, depot_with_brakes, hour, open_depot, run }
import ../main { play }
import ../repairs
import ../services
import ../trips
import ../workshop
import ./page { messages }

with scenarios, test_tabs

fn claim_for_three_days(yard: Depot, person: TestClient) {
  person.send(Server.workshop.claim_job(yard.card(yard.t1, "Brakes")))
  wait(72h)
}

fn sign_off_now(person: TestClient) -> BrowserTab {
  tab = person.open_tab("/workshop")
  tab.click("Sign off Brakes on T1")
  tab.type("Notes", "New linings")
  tab.click("Sign it off")
  tab
}

fn question(tab: BrowserTab) -> List<Text> { tab.texts(css("dialog.confirm p")) }

fn sign_off_notes(yard: Depot) -> List<Text> {
  yard.mo.send(Server.services.recent()).map(it => it.note)
}

const two_trips = "Since this job was claimed, T1 has run 900 km on 2 trips. They won't count toward the next service."

test "a late sign-off asks about the trips since the claim, and a typed time keeps them" {
  play(() => {
    yard = depot_with_brakes()
    person = each(copy yard.mick, copy yard.manager)
    claim_for_three_days(yard, person)
    _ = (yard.drive(500, 24, 30, [yard.t1]), yard.drive(400, 48, 54, [yard.t1]))
    tab = sign_off_now(person)
    expect sign_off_notes(yard).is_empty() and question(tab) == [two_trips]
    expect person.send(Server.workshop.sign_off(yard.card(yard.t1, "Brakes"), none, "")) fails e
      and e.message == two_trips

    if each(true, false) { tab.click("No, go back") } else { tab.press("escape") }
    expect tab.value("Notes") == "New linings" and sign_off_notes(yard).is_empty()
    tab.click("I finished it earlier")
    tab.type("Finished", "2027-03-01T15:00")
    tab.click("Sign it off")
    expect tab.is_visible("900 of 1,000 km") and sign_off_notes(yard) == ["New linings"]
    expect messages(tab) == ["Brakes on T1 is signed off."]
  })
}

test "a late sign-off that's confirmed is saved once, and nothing warns that it may not be" {
  play(() => {
    yard = depot_with_brakes()
    claim_for_three_days(yard, yard.mick)
    _ = (yard.drive(500, 24, 30, [yard.t1]), yard.drive(400, 48, 54, [yard.t1]))
    tab = sign_off_now(yard.mick)
    tab.set_network(each(:ok, :lost_request(1), :lost_reply(1), :repeat(5s)))
    tab.click("Yes, sign it off")
    wait(45s)
    expect sign_off_notes(yard) == ["New linings"] and messages(tab).is_empty()
    tab.visit("/trailers/{yard.t1}")
    expect tab.is_visible("0 of 1,000 km") and messages(tab).is_empty()
  })
}

test "a trip that's logged while the question is open isn't covered by its answer" {
  play(() => {
    yard = depot_with_brakes()
    claim_for_three_days(yard, yard.mick)
    _ = yard.drive(500, 24, 30, [yard.t1])
    tab = sign_off_now(yard.mick)
    _ = yard.drive(400, 48, 54, [yard.t1])
    wait(each(0s, 5s))
    expect question(tab) == [
      "Since this job was claimed, T1 has run 500 km on 1 trip. It won't count toward the next service.",
    ]
    tab.click("Yes, sign it off")
    expect sign_off_notes(yard).is_empty() and question(tab) == [two_trips]
    wait(1s)
    tab.click("Yes, sign it off")
    expect sign_off_notes(yard) == ["New linings"]
  })
}

test "only a standing trip of that trailer, which left at or after the claim, is asked about" {
  play(() => {
    yard = depot_with_brakes()
    claim_for_three_days(yard, yard.mick)
    claimed_at = yard.job(yard.t1, "Brakes").claimed?.at else never
    departure = each(hour(-1), claimed_at - 1ms, claimed_at)
    first = Journey { ..run(yard.dee_id, 300, -1, 6, [yard.t1]), departure }
    _ = yard.dee.send(Server.trips.log(first))
    mistake = run(yard.dee_id, 500, 24, 30, [yard.t1])
    yard.dee.send(
      Server.trips.strike_out(yard.dee.send(Server.trips.log(mistake)), Seen.of(mistake))
    )
    _ = yard.drive(400, 48, 54, [yard.t2])
    tab = sign_off_now(yard.mick)
    is_asked = departure == claimed_at
    expect question(tab).any(it => it.contains("300 km on 1 trip.")) == is_asked
    expect sign_off_notes(yard).is_empty() == is_asked
  })
}

test "a repair isn't asked about the trips since it was claimed" {
  play(() => {
    yard = open_depot()
    id = yard.report(yard.t1, "Rattle", :safe)
    yard.claim_defect(yard.t1, id)
    wait(72h)
    _ = yard.drive(500, 24, 30, [yard.t1])
    yard.mick.send(Server.repairs.sign_off(yard.defect_card(yard.t1, id), "Tightened it"))
    expect yard.defects(yard.t1).is_empty()
  })
}
