// The workshop's board, and claiming and signing off its jobs.
import calls { Seen }
import test_tabs { BrowserTab, css, open_blank_tab }
import server/scenarios { TestClient, becomes_true, wait }
import ../../share/journey { Journey }
import ../account { sign_in_by_form }
import ../depot { Depot, depot_with_brakes, hour, open_depot, run }
import ../main { play }
import ../repairs
import ../services
import ../trips
import ../workshop
import ./page { lane, messages }

with scenarios, test_tabs

// T1 has run 1,900 km, and T2 has run 1,500.
fn busy_depot() -> Depot {
  yard = open_depot()
  yard.set_job(yard.t1, "Brakes", 1_900)
  yard.set_job(yard.t1, "Grease", 2_000)
  yard.set_job(yard.t1, "Tyres", 9_000)
  yard.set_job(yard.t2, "Lights", 1_000)
  _ = yard.drive(1_500, -50, -30, [yard.t1, yard.t2])
  _ = yard.drive(400, -10, -5, [yard.t1])
  yard
}

// ## The board

test "the board has what's due and what's coming up, most pressing first" {
  play(() => {
    yard = busy_depot()
    tab = yard.mick.open_tab("/")
    expect tab.texts(css(".lane h2")) == ["Due now 2", "Coming up 1", "In the workshop 0"]
    expect lane(tab, "due") == ["T2, Lights, 500 km over", "T1, Brakes, Due now"]
    expect lane(tab, "coming_up") == ["T1, Grease, 100 km to go"]

    _ = yard.drive(130, -3, -1, [yard.t1])
    expect becomes_true(5s, () => lane(tab, "due").has("T1, Grease, 30 km over"))
    expect tab.is_visible("Nothing is close to due.")
  })
}

test "a driver starts at the trips, and sees the board without its buttons" {
  play(() => {
    yard = busy_depot()
    yard.service(yard.t1, "Grease", -1)
    tab = yard.dee.open_tab("/")
    expect tab.address() == "/trips"
    tab.click("Workshop")
    expect lane(tab, "due").size == 2 and tab.count(css("main button")) == 0
  })
}

test "a board with no jobs says how to begin" {
  play(() => {
    tab = open_depot().manager.open_tab("/")
    expect tab.is_visible("No jobs have been set yet") and tab.is_visible("Go to the trailers")
  })
}

// ## Claiming and signing off

fn sign_off_notes(yard: Depot) -> List<Text> {
  yard.mo.send(Server.services.recent()).map(it => it.note)
}

test "a mechanic claims a job and signs it off once, whatever the network does" {
  play(() => {
    yard = busy_depot()
    tab = yard.mick.open_tab("/workshop")
    tab.click("Claim Lights on T2")
    expect lane(tab, "claimed") == ["T2, Lights, 500 km over"]
    tab.click("Sign off Lights on T2")
    tab.type("Notes", "New left tail lamp")
    tab.set_network(each(:ok, :lost_request(1), :lost_reply(1), :repeat(5s)))
    tab.click("Sign it off")
    wait(45s)
    expect lane(tab, "claimed").is_empty() and lane(tab, "due") == ["T1, Brakes, Due now"]
    expect tab.is_visible("New left tail lamp") and tab.is_visible("Mick, 1 Mar 2027, 9:00 am")
    expect yard.mo.send(Server.services.recent()).size == 1
  })
}

test "a sign-off's note can have 1,000 characters, and no more" {
  play(() => {
    yard = depot_with_brakes()
    yard.claim_job(yard.t1, "Brakes")
    tab = yard.mick.open_tab("/workshop")
    tab.click("Sign off Brakes on T1")
    tab.type("Notes", "é".repeat(1_001))
    tab.click("Sign it off")
    expect tab.texts(css(".field-error")) == ["Keep the note to 1,000 characters."]
    expect yard.job(yard.t1, "Brakes").claimed?.name == "Mick" and sign_off_notes(yard).is_empty()

    tab.type("Notes", "é".repeat(1_000))
    tab.click("Sign it off")
    expect yard.job(yard.t1, "Brakes").claimed is none
    expect sign_off_notes(yard) == ["é".repeat(1_000)]
  })
}

test "a mechanic backdates a sign-off by their own clock, and then strikes it out" {
  play(() => {
    yard = busy_depot()
    tab = open_blank_tab()
    tab.set_time_zone("Australia/Darwin")
    tab.visit("/workshop")
    sign_in_by_form(tab, "mick", "a-password")
    tab.click("Claim Brakes on T1")
    tab.click("Sign off Brakes on T1")
    tab.click("I finished it earlier")

    // This is just before the last trip. Read as UTC, it would be after it.
    tab.type("Finished", "2027-03-01T08:00")
    tab.click("Sign it off")
    expect yard.job(yard.t1, "Brakes").wear.run_km == 400
    expect tab.is_visible("Brakes on T1 is signed off.")
    tab.click("Strike out Brakes on T1")
    tab.click("Strike it out")
    expect lane(tab, "due").has("T1, Brakes, Due now") and tab.is_visible("Struck out by Mick")
  })
}

test "of two mechanics who see a job as free, the slower is told who has it" {
  play(() => {
    yard = busy_depot()
    (mick, mo) = (yard.mick.open_tab("/workshop"), yard.mo.open_tab("/workshop"))
    mo.set_network(:late_request(2s))
    mo.click("Claim Lights on T2")
    mick.click("Claim Lights on T2")
    expect becomes_true(10s, () => mo.is_visible("Mick has claimed that job."))
    mo.set_network(:ok)
    expect becomes_true(10s, () => mo.texts(css(".mechanic b")) == ["Mick"])
    expect mo.count(css(".lane-claimed button")) == 0

    mick.click("Hand back Lights on T2")
    expect becomes_true(10s, () => mo.is_visible("Claim Lights on T2"))
  })
}

// ## Late sign-offs
// A job that's signed off days after the work, as done just now, loses the trips in between.

fn claim_for_three_days(yard: Depot, person: TestClient) {
  person.send(Server.workshop.claim_job(yard.card(yard.t1, "Brakes")))
  wait(72h)
}

fn sign_off_now(person: TestClient) -> BrowserTab {
  tab = person.open_tab("/workshop")
  tab.click("Sign off Brakes on T1")
  tab.type("Notes", "New linings")
  tab.click("Sign it off")
  tab
}

fn question(tab: BrowserTab) -> List<Text> { tab.texts(css("dialog.confirm p")) }

const two_trips = "Since this job was claimed, T1 has run 900 km on 2 trips. They won't count toward the next service."

test "a late sign-off asks about the trips since the claim, and a typed time keeps them" {
  play(() => {
    yard = depot_with_brakes()
    person = each(copy yard.mick, copy yard.manager)
    claim_for_three_days(yard, person)
    _ = (yard.drive(500, 24, 30, [yard.t1]), yard.drive(400, 48, 54, [yard.t1]))
    tab = sign_off_now(person)
    expect sign_off_notes(yard).is_empty() and question(tab) == [two_trips]
    expect person.send(Server.workshop.sign_off(yard.card(yard.t1, "Brakes"), none, "")) fails e
      and e.message == two_trips

    if each(true, false) { tab.click("No, go back") } else { tab.press("escape") }
    expect tab.value("Notes") == "New linings" and sign_off_notes(yard).is_empty()
    tab.click("I finished it earlier")
    tab.type("Finished", "2027-03-01T15:00")
    tab.click("Sign it off")
    expect tab.is_visible("900 of 1,000 km") and sign_off_notes(yard) == ["New linings"]
    expect messages(tab) == ["Brakes on T1 is signed off."]
  })
}

test "a late sign-off that's confirmed is saved once, and nothing warns that it may not be" {
  play(() => {
    yard = depot_with_brakes()
    claim_for_three_days(yard, yard.mick)
    _ = (yard.drive(500, 24, 30, [yard.t1]), yard.drive(400, 48, 54, [yard.t1]))
    tab = sign_off_now(yard.mick)
    tab.set_network(each(:ok, :lost_request(1), :lost_reply(1), :repeat(5s)))
    tab.click("Yes, sign it off")
    wait(45s)
    expect sign_off_notes(yard) == ["New linings"] and messages(tab).is_empty()
    tab.visit("/trailers/{yard.t1}")
    expect tab.is_visible("0 of 1,000 km") and messages(tab).is_empty()
  })
}

test "a trip that's logged while the question is open isn't covered by its answer" {
  play(() => {
    yard = depot_with_brakes()
    claim_for_three_days(yard, yard.mick)
    _ = yard.drive(500, 24, 30, [yard.t1])
    tab = sign_off_now(yard.mick)
    _ = yard.drive(400, 48, 54, [yard.t1])
    wait(each(0s, 5s))
    expect question(tab) == [
      "Since this job was claimed, T1 has run 500 km on 1 trip. It won't count toward the next service.",
    ]
    tab.click("Yes, sign it off")
    expect sign_off_notes(yard).is_empty() and question(tab) == [two_trips]
    wait(1s)
    tab.click("Yes, sign it off")
    expect sign_off_notes(yard) == ["New linings"]
  })
}

test "only a standing trip of that trailer, which left at or after the claim, is asked about" {
  play(() => {
    yard = depot_with_brakes()
    claim_for_three_days(yard, yard.mick)
    claimed_at = yard.job(yard.t1, "Brakes").claimed?.at else never
    departure = each(hour(-1), claimed_at - 1ms, claimed_at)
    first = Journey { ..run(yard.dee_id, 300, -1, 6, [yard.t1]), departure }
    _ = yard.dee.send(Server.trips.log(first))
    mistake = run(yard.dee_id, 500, 24, 30, [yard.t1])
    yard.dee.send(
      Server.trips.strike_out(yard.dee.send(Server.trips.log(mistake)), Seen.of(mistake))
    )
    _ = yard.drive(400, 48, 54, [yard.t2])
    tab = sign_off_now(yard.mick)
    is_asked = departure == claimed_at
    expect question(tab).any(it => it.contains("300 km on 1 trip.")) == is_asked
    expect sign_off_notes(yard).is_empty() == is_asked
  })
}

test "a repair isn't asked about the trips since it was claimed" {
  play(() => {
    yard = open_depot()
    id = yard.report(yard.t1, "Rattle", :safe)
    yard.claim_defect(yard.t1, id)
    wait(72h)
    _ = yard.drive(500, 24, 30, [yard.t1])
    yard.mick.send(Server.repairs.sign_off(yard.defect_card(yard.t1, id), "Tightened it"))
    expect yard.defects(yard.t1).is_empty()
  })
}
