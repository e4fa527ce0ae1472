// The fleet, and a trailer's screen with its jobs and its history.
import calls { Edit }
import test_tabs { BrowserTab, css }
import server/scenarios { wait }
import ../../share/schedule { Schedule }
import ../../share/trailer_details { TrailerDetails }
import ../depot { Depot, add_trailer, depot_with_brakes, hour, open_depot }
import ../jobs
import ../main { play }
import ../services
import ../trailers
import ./page { messages }

with scenarios, test_tabs

// ## The fleet

test "the manager adds a trailer, edits it, retires it and brings it back" {
  play(() => {
    tab = open_depot().manager.open_tab("/trailers")
    tab.click("Add a trailer")
    tab.type("Fleet number", "F7")
    tab.type("Kind of trailer", "Fridge van")
    tab.type("Starting distance in km", "1200")
    tab.click("Add trailer")
    expect tab.name_of(css(".odometer")) == "1,200 km in all"
      and tab.texts(css(".digit")).join("") == "0001200"
    tab.click("Edit")
    tab.type("Description", "Blue doors")
    tab.click("Save")
    expect tab.is_visible("Fridge van · Blue doors")

    tab.click("Retire")
    tab.click("Retire it")
    tab.click("Trailers")
    expect tab.texts(css("tr:last-child .status")) == ["Retired"]
    tab.click("F7")
    tab.click("Bring back")
    expect tab.is_visible("Retire") and tab.count(css(".alert")) == 0
  })
}

test "the fleet shows each trailer's distance and its next job" {
  play(() => {
    yard = open_depot()
    _ = add_trailer(yard.manager, "T10")
    yard.set_job(yard.t1, "Tyres", 9_000)
    yard.set_job(yard.t1, "Brakes", 1_000)
    yard.set_job(yard.t2, "Grease", 2_000)
    yard.set_job(yard.t3, "Grease", 2_000)
    _ = yard.drive(1_500, -50, -30, [yard.t1, yard.t2])
    _ = yard.drive(320, -30, -25, [yard.t2])
    tab = yard.mick.open_tab("/trailers")
    expect tab.texts(css("tbody td")).chunks(6).map(row => row.join("|")) == [
      "T1|Flat top|Job due|Brakes|500 km over|1,500 km",
      "T2|Flat top|Coming up|Grease|180 km to go|1,820 km",
      "T3|Flat top|Up to date|Grease|2,000 km to go|0 km",
      "T10|Flat top|No jobs set|||0 km",
    ]
    expect not tab.is_visible("Add a trailer")
    tab.click("T2")
    expect tab.name_of(css(".odometer")) == "1,820 km in all" and not tab.is_visible("Retire")
  })
}

test "a trailer is coming up if any of its jobs is, even one that isn't next" {
  play(() => {
    yard = open_depot()
    yard.set_job(yard.t1, "Bearings", 20_000)
    yard.set_job(yard.t1, "Grease", 500)
    _ = yard.drive(19_000, -400, -5, [yard.t1])
    yard.service(yard.t1, "Grease", -1)
    tab = yard.mo.open_tab("/trailers")
    expect tab.texts(css("tbody tr:first-child td")).join("|")
      == "T1|Flat top|Coming up|Grease|500 km to go|19,000 km"
  })
}

// ## A trailer's history

test "a trailer's history puts trips that were entered late on their own side of a service" {
  play(() => {
    yard = open_depot()
    id = yard.manager.send(Server.trailers.add(TrailerDetails {
      number: "F7",
      starting_km: 50_000,
    }))

    yard.set_job(id, "Brakes", 8_000)
    yard.service(id, "Brakes", -24)
    _ = yard.drive(300, -10, -5, [id])
    _ = yard.drive(1_500, -50, -24, [id, yard.t1])
    _ = yard.drive(77, -9, -8, [yard.t1])
    tab = yard.dan.open_tab("/trailers/{id}")
    expect tab.texts(css("tbody td")).chunks(5).map(row => row.join("|")) == [
      "Alice Springs to Darwin|1 Mar 2027, 4:00 am|Dee|+300 km|51,800 km",
      "Brakes|28 Feb 2027, 9:00 am|Mick||51,500 km",
      "Alice Springs to Darwin|28 Feb 2027, 9:00 am|Dee|+1,500 km|51,500 km",
    ]
    expect tab.name_of(css(".odometer")) == "51,800 km in all" and tab.is_visible("300 of 8,000 km")
    expect tab.count(css(".job button")) == 0 and not tab.is_visible("Set a job")
  })
}

test "a long history goes on over pages, and a job shows when it was last signed off" {
  play(() => {
    yard = open_depot()
    yard.set_job(yard.t1, "Brakes", 8_000)
    for n in 1..=26 { _ = yard.drive(100, -2 * n - 1, -2 * n, [yard.t1]) }
    yard.service(yard.t1, "Brakes", -1)
    tab = yard.mo.open_tab("/trailers/{yard.t1}")
    expect tab.is_visible("Last done 1 Mar 2027")
    tab.click("Next page")
    expect tab.texts(css("tbody td:last-child")) == ["200 km", "100 km"]
  })
}

test "a repair and a service of the same name are told apart, and each is struck out as what it is" {
  play(() => {
    yard = depot_with_brakes()
    yard.service(yard.t1, "Brakes", -1)
    yard.repair(yard.t1, yard.report(yard.t1, "Brakes", :unsafe), "New linings")
    tab = yard.mick.open_tab("/trailers/{yard.t1}")
    tab.type("Search the history", "repaired")
    wait(1s)
    expect tab.texts(css("tbody b")) == ["Repaired: Brakes"]
    tab.click("Strike out Brakes on T1")
    expect tab.texts(css("dialog p")) == ["The defect will be open again. This can't be undone."]
    expect not yard.is_off_the_road(yard.t1)
    tab.click("Strike it out")
    expect tab.is_visible("Off the road") and yard.job(yard.t1, "Brakes").last_done == hour(-1)

    tab.type("Search the history", "")
    wait(1s)
    expect tab.texts(css("tbody b")) == ["Repaired: Brakes", "Reported as unsafe: Brakes", "Brakes"]
    tab.click("Strike out Brakes on T1")
    expect tab.texts(css("dialog p"))
      == ["The job will count as if this service had never been done. This can't be undone."]
  })
}

test "a search of the history that's too long is explained, and can be shortened" {
  play(() => {
    yard = open_depot()
    _ = yard.drive(100, -9, -8, [yard.t1])
    tab = yard.dee.open_tab("/trailers/{yard.t1}")
    for length in [201, 200] {
      tab.type("Search the history", "a a ".repeat(51).first_bytes(length))
      wait(1s)
      expect tab.is_visible("Keep the search to 200 characters.") == (length == 201)
      expect tab.is_visible("+100 km") == (length == 200)
    }
  })
}

// ## Setting jobs

test "the manager sets a job for two trailers, then changes and removes one of them" {
  play(() => {
    yard = open_depot()
    _ = yard.drive(1_500, -50, -30, [yard.t1])
    tab = yard.manager.open_tab("/trailers/{yard.t1}")
    tab.click("Set a job")
    tab.type("Job", "Brakes")
    tab.type("Repeat every (km)", "8000")
    tab.type("Last done", "2027-02-01T08:00")
    tab.type("Extra km since then", "500")
    tab.click("Set the same job for other trailers")
    tab.click("T3")
    tab.click("Set job")
    expect tab.texts(css(".job span"))
      == ["6,000 km to go", "2,000 of 8,000 km", "Last done 1 Feb 2027"]
    expect tab.attribute(css(".fill-fine"), "style") == "width: 25%;"

    tab.click("More for Brakes")
    tab.click("Edit job")
    tab.type("Repeat every (km)", "1900")
    tab.click("Save")
    expect tab.texts(css(".job .badge.danger")) == ["100 km over"]
    expect tab.attribute(css(".fill-due"), "style") == "width: 100%;"

    tab.click("More for Brakes")
    tab.click("Remove job")
    tab.click("Remove it")
    expect tab.is_visible("No jobs are set for this trailer, so nothing will ever fall due.")
    expect yard.job(yard.t3, "Brakes").wear.km_left() == 7_500
  })
}

// ## A job's start
// A job may be signed off while the manager is changing when it was last done.

const start_refusal = "This job has been signed off, and counts from then. Its “Last done” and extra km can't be changed. Save again to keep any other change."

fn edit_brakes(yard: Depot) -> BrowserTab {
  tab = yard.manager.open_tab("/trailers/{yard.t1}")
  tab.click("More for Brakes")
  tab.click("Edit job")
  tab
}

fn job_figures(tab: BrowserTab) -> List<Text> { tab.texts(css(".job .count span")) }

test "a date that was typed before a sign-off is refused, and a second Save keeps the rest" {
  play(() => {
    yard = depot_with_brakes()
    _ = yard.drive(1_200, -4 * 24, -4 * 24 + 14, [yard.t1])
    tab = edit_brakes(yard)
    tab.type("Last done", "2027-03-01T08:00")
    tab.type("Repeat every (km)", "1100")
    yard.service(yard.t1, "Brakes", -13 * 24)
    wait(5s)
    tab.click("Save")
    expect job_figures(tab) == ["1,200 of 1,000 km", "Last done 16 Feb 2027"]
    expect tab.texts(css("dialog .form-error")) == [start_refusal]
    tab.click("Save")
    expect job_figures(tab) == ["1,200 of 1,100 km", "Last done 16 Feb 2027"]
    expect messages(tab).is_empty()

    job = yard.job(yard.t1, "Brakes")
    for changed in [
      Schedule { ..job.schedule, last_done: hour(-1) },
      Schedule { ..job.schedule, last_done: hour(-99 * 24) },
      Schedule { ..job.schedule, unlogged_km: 50 },
    ] {
      expect yard.manager.send(Server.jobs.update(job.id, Edit.of(job.schedule, changed))) fails e
        and e.message == start_refusal
    }

    expect yard.job(yard.t1, "Brakes") == job
    yard.mick.send(Server.services.strike_out(job.card.last_service_id else never))
    later = edit_brakes(yard)
    later.type("Last done", "2027-03-01T08:00")
    later.click("Save")
    expect job_figures(later) == ["0 of 1,100 km", "Last done 1 Mar 2027"]
  })
}

test "whatever was typed in a field that has gone, one Save is refused and the next is saved" {
  set_time_limit(3m)
  play(() => {
    yard = open_depot()

    // The field shows only the minutes of this time.
    brakes = Schedule {
      title: "Brakes",
      every_km: 1_000,
      last_done: hour(-50) + 1_234ms,
      unlogged_km: 70,
    }

    yard.manager.send(Server.jobs.add([yard.t1], brakes))
    tab = edit_brakes(yard)
    (field, text) = each(
      ("Last done", "2027-03-01T08:00"),
      ("Last done", "2027-01-01T08:00"),
      ("Last done", "2028-01-01T08:00"),
      ("Last done", ""),
      ("Extra km since then", "500"),
      ("Extra km since then", "lots"),
      ("Job", "Brakes"),
    )
    tab.type(field, text)
    tab.type("Repeat every (km)", "1100")

    // The page may or may not have heard of the sign-off. Text that doesn't fit is never sent.
    has_heard = text is "" | "lots" or each(true, false)
    if not has_heard {
      tab.set_network(:late_request(1s))
      tab.click("Save")
    }

    yard.service(yard.t1, "Brakes", -10)
    wait(5s)
    if has_heard { tab.click("Save") }
    if field != "Job" {
      expect tab.texts(css(".form-error, .field-error")) == [start_refusal]
      expect yard.job(yard.t1, "Brakes").schedule == brakes
      tab.click("Save")
    }

    expect yard.job(yard.t1, "Brakes").schedule == Schedule { ..brakes, every_km: 1_100 }

    // If a field goes while its text is being refused, the page quotes that text, which wasn't
    // saved.
    quoted = messages(tab).map(it => it.cut_text("You had typed: ").1 else it)
    expect quoted == if has_heard or field == "Job" { [] } else { ["“{text}” Dismiss"] }
  })
}
