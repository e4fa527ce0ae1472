import test_tabs { css, open_blank_tab }
import server/scenarios { becomes_true, wait }
import ../account { sign_in_by_form }
import ../depot { Depot, open_depot }
import ../main { play }
import ../services
import ./page { lane }

with scenarios, test_tabs

// T1 has run 1,900 km, and T2 has run 1,500.
fn busy_depot() -> Depot {
  yard = open_depot()
  yard.set_job(yard.t1, "Brakes", 1_900)
  yard.set_job(yard.t1, "Grease", 2_000)
  yard.set_job(yard.t1, "Tyres", 9_000)
  yard.set_job(yard.t2, "Lights", 1_000)
  _ = yard.drive(1_500, -50, -30, [yard.t1, yard.t2])
  _ = yard.drive(400, -10, -5, [yard.t1])
  yard
}

test "the board has what's due and what's coming up, most pressing first" {
  play(() => {
    yard = busy_depot()
    tab = yard.mick.open_tab("/")
    expect tab.texts(css(".lane h2")) == ["Due now 2", "Coming up 1", "In the workshop 0"]
    expect lane(tab, "due") == ["T2, Lights, 500 km over", "T1, Brakes, Due now"]
    expect lane(tab, "coming_up") == ["T1, Grease, 100 km to go"]

    _ = yard.drive(130, -3, -1, [yard.t1])
    expect becomes_true(5s, () => lane(tab, "due").has("T1, Grease, 30 km over"))
    expect tab.is_visible("Nothing is close to due.")
  })
}

test "a mechanic claims a job and signs it off once, whatever the network does" {
  play(() => {
    yard = busy_depot()
    tab = yard.mick.open_tab("/workshop")
    tab.click("Claim Lights on T2")
    expect lane(tab, "claimed") == ["T2, Lights, 500 km over"]
    tab.click("Sign off Lights on T2")
    tab.type("Notes", "New left tail lamp")
    tab.set_network(each(:ok, :lost_request(1), :lost_reply(1), :repeat(5s)))
    tab.click("Sign it off")
    wait(45s)
    expect lane(tab, "claimed").is_empty() and lane(tab, "due") == ["T1, Brakes, Due now"]
    expect tab.is_visible("New left tail lamp") and tab.is_visible("Mick, 1 Mar 2027, 9:00 am")
    expect yard.mo.send(Server.services.recent()).size == 1
  })
}

test "a mechanic backdates a sign-off by their own clock, and then strikes it out" {
  play(() => {
    yard = busy_depot()
    tab = open_blank_tab()
    tab.set_time_zone("Australia/Darwin")
    tab.visit("/workshop")
    sign_in_by_form(tab, "mick", "a-password")
    tab.click("Claim Brakes on T1")
    tab.click("Sign off Brakes on T1")
    tab.click("I finished it earlier")

    // This is just before the last trip. Read as UTC, it would be after it.
    tab.type("Finished", "2027-03-01T08:00")
    tab.click("Sign it off")
    expect yard.job(yard.t1, "Brakes").wear.run_km == 400
    expect tab.is_visible("Brakes on T1 is signed off.")
    tab.click("Strike out Brakes on T1")
    tab.click("Strike it out")
    expect lane(tab, "due").has("T1, Brakes, Due now") and tab.is_visible("Struck out by Mick")
  })
}

test "of two mechanics who see a job as free, the slower is told who has it" {
  play(() => {
    yard = busy_depot()
    (mick, mo) = (yard.mick.open_tab("/workshop"), yard.mo.open_tab("/workshop"))
    mo.set_network(:late_request(2s))
    mo.click("Claim Lights on T2")
    mick.click("Claim Lights on T2")
    expect becomes_true(10s, () => mo.is_visible("Mick has claimed that job."))
    mo.set_network(:ok)
    expect becomes_true(10s, () => mo.texts(css(".mechanic b")) == ["Mick"])
    expect mo.count(css(".lane-claimed button")) == 0

    mick.click("Hand back Lights on T2")
    expect becomes_true(10s, () => mo.is_visible("Claim Lights on T2"))
  })
}

test "a driver starts at the trips, and sees the board without its buttons" {
  play(() => {
    yard = busy_depot()
    yard.service(yard.t1, "Grease", -1)
    tab = yard.dee.open_tab("/")
    expect tab.address() == "/trips"
    tab.click("Workshop")
    expect lane(tab, "due").size == 2 and tab.count(css("main button")) == 0
  })
}

test "a board with no jobs says how to begin" {
  play(() => {
    tab = open_depot().manager.open_tab("/")
    expect tab.is_visible("No jobs have been set yet") and tab.is_visible("Go to the trailers")
  })
}
