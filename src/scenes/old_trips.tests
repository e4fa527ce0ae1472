// A trip with the wrong year counts toward no job, so an arrival over 14 days ago has to be
// confirmed.
import test_tabs { BrowserTab, css }
import server/scenarios
import ../../share/schedule { Schedule }
import ../depot { hour, open_depot }
import ../jobs
import ../main { play }

with scenarios, test_tabs

fn type_times(tab: BrowserTab, day: Str, arrival: Str = "09:00") {
  tab.type("Departure", "{day}T01:00")
  tab.type("Arrival", "{day}T{arrival}")
}

test "a trip with last year's date is questioned, and reaches the board once it's put right" {
  play(() => {
    yard = open_depot()
    brakes = Schedule { title: "Brakes", every_km: 3_000, last_done: hour(-30 * 24) }
    yard.manager.send(Server.jobs.add([yard.t1], brakes))
    _ = yard.drive(2_000, -120, -100, [yard.t1])
    tab = yard.dee.open_tab("/trips/new")
    tab.click("Alice Springs to Darwin")
    tab.type("Distance in km", "1500")
    tab.click("T1")
    type_times(tab, "2026-02-28")
    tab.click("Log trip")
    expect yard.distances() == [2_000, 0, 0]
    expect tab.has_text(css("dialog"), "Did it arrive on 28 Feb 2026, 9:00 am?")
    expect tab.has_text(css("dialog"), "366 days ago")

    tab.click("No, change it")
    expect yard.distances() == [2_000, 0, 0]
    type_times(tab, "2027-02-28")
    tab.click("Log trip")
    expect tab.address() == "/trips" and yard.distances() == [3_500, 0, 0]
    tab.click("Workshop")
    expect tab.texts(css(".lane-due .heading > *")) == ["T1", "Brakes", "500 km over"]
  })
}
