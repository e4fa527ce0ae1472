import test_tabs { css }
import server/scenarios { wait }
import ../../share/trailer_details { TrailerDetails }
import ../depot { add_trailer, open_depot }
import ../main { play }
import ../trailers

with scenarios, test_tabs

test "the manager adds a trailer, edits it, retires it and brings it back" {
  play(() => {
    tab = open_depot().manager.open_tab("/trailers")
    tab.click("Add a trailer")
    tab.type("Fleet number", "F7")
    tab.type("Kind of trailer", "Fridge van")
    tab.type("Starting distance in km", "1200")
    tab.click("Add trailer")
    expect tab.name_of(css(".odometer")) == "1,200 km in all"
      and tab.texts(css(".digit")).join("") == "0001200"
    tab.click("Edit")
    tab.type("Description", "Blue doors")
    tab.click("Save")
    expect tab.is_visible("Fridge van · Blue doors")

    tab.click("Retire")
    tab.click("Retire it")
    tab.click("Trailers")
    expect tab.texts(css("tr:last-child .status")) == ["Retired"]
    tab.click("F7")
    tab.click("Bring back")
    expect tab.is_visible("Retire") and tab.count(css(".alert")) == 0
  })
}

test "the fleet shows each trailer's distance and its next job" {
  play(() => {
    yard = open_depot()
    _ = add_trailer(yard.manager, "T10")
    yard.set_job(yard.t1, "Tyres", 9_000)
    yard.set_job(yard.t1, "Brakes", 1_000)
    yard.set_job(yard.t2, "Grease", 2_000)
    yard.set_job(yard.t3, "Grease", 2_000)
    _ = yard.drive(1_500, -50, -30, [yard.t1, yard.t2])
    _ = yard.drive(320, -30, -25, [yard.t2])
    tab = yard.mick.open_tab("/trailers")
    expect tab.texts(css("tbody td")).chunks(6).map(row => row.join("|")) == [
      "T1|Flat top|Job due|Brakes|500 km over|1,500 km",
      "T2|Flat top|Coming up|Grease|180 km to go|1,820 km",
      "T3|Flat top|Up to date|Grease|2,000 km to go|0 km",
      "T10|Flat top|No jobs set|||0 km",
    ]
    expect not tab.is_visible("Add a trailer")
    tab.click("T2")
    expect tab.name_of(css(".odometer")) == "1,820 km in all" and not tab.is_visible("Retire")
  })
}

test "the manager sets a job for two trailers, then changes and removes one of them" {
  play(() => {
    yard = open_depot()
    _ = yard.drive(1_500, -50, -30, [yard.t1])
    tab = yard.manager.open_tab("/trailers/{yard.t1}")
    tab.click("Set a job")
    tab.type("Job", "Brakes")
    tab.type("Repeat every (km)", "8000")
    tab.type("Last done", "2027-02-01T08:00")
    tab.type("Extra km since then", "500")
    tab.click("Set the same job for other trailers")
    tab.click("T3")
    tab.click("Set job")
    expect tab.texts(css(".job span"))
      == ["6,000 km to go", "2,000 of 8,000 km", "Last done 1 Feb 2027"]
    expect tab.attribute(css(".fill-fine"), "style") == "width: 25%;"

    tab.click("More for Brakes")
    tab.click("Edit job")
    tab.type("Repeat every (km)", "1900")
    tab.click("Save")
    expect tab.texts(css(".job .badge.danger")) == ["100 km over"]
    expect tab.attribute(css(".fill-due"), "style") == "width: 100%;"

    tab.click("More for Brakes")
    tab.click("Remove job")
    tab.click("Remove it")
    expect tab.is_visible("No jobs are set for this trailer, so nothing will ever fall due.")
    expect yard.job(yard.t3, "Brakes").wear.km_left() == 7_500
  })
}

test "a trailer's history puts trips that were entered late on their own side of a service" {
  play(() => {
    yard = open_depot()
    id = yard.manager.send(Server.trailers.add(TrailerDetails {
      number: "F7",
      starting_km: 50_000,
    }))

    yard.set_job(id, "Brakes", 8_000)
    yard.service(id, "Brakes", -24)
    _ = yard.drive(300, -10, -5, [id])
    _ = yard.drive(1_500, -50, -24, [id, yard.t1])
    _ = yard.drive(77, -9, -8, [yard.t1])
    tab = yard.dan.open_tab("/trailers/{id}")
    expect tab.texts(css("tbody td")).chunks(5).map(row => row.join("|")) == [
      "Alice Springs to Darwin|1 Mar 2027, 4:00 am|Dee|+300 km|51,800 km",
      "Brakes|28 Feb 2027, 9:00 am|Mick||51,500 km",
      "Alice Springs to Darwin|28 Feb 2027, 9:00 am|Dee|+1,500 km|51,500 km",
    ]
    expect tab.name_of(css(".odometer")) == "51,800 km in all" and tab.is_visible("300 of 8,000 km")
    expect tab.count(css(".job button")) == 0 and not tab.is_visible("Set a job")
  })
}

test "a long history goes on over pages, and a job shows when it was last signed off" {
  play(() => {
    yard = open_depot()
    yard.set_job(yard.t1, "Brakes", 8_000)
    for n in 1..=26 { _ = yard.drive(100, -2 * n - 1, -2 * n, [yard.t1]) }
    yard.service(yard.t1, "Brakes", -1)
    tab = yard.mo.open_tab("/trailers/{yard.t1}")
    expect tab.is_visible("Last done 1 Mar 2027")
    tab.click("Next page")
    expect tab.texts(css("tbody td:last-child")) == ["200 km", "100 km"]
  })
}

test "a trailer is coming up if any of its jobs is, even one that isn't next" {
  play(() => {
    yard = open_depot()
    yard.set_job(yard.t1, "Bearings", 20_000)
    yard.set_job(yard.t1, "Grease", 500)
    _ = yard.drive(19_000, -400, -5, [yard.t1])
    yard.service(yard.t1, "Grease", -1)
    tab = yard.mo.open_tab("/trailers")
    expect tab.texts(css("tbody tr:first-child td")).join("|")
      == "T1|Flat top|Coming up|Grease|500 km to go|19,000 km"
  })
}

test "a search of the history that's too long is explained, and can be shortened" {
  play(() => {
    yard = open_depot()
    _ = yard.drive(100, -9, -8, [yard.t1])
    tab = yard.dee.open_tab("/trailers/{yard.t1}")
    for length in [201, 200] {
      tab.type("Search the history", "a a ".repeat(51).first_bytes(length))
      wait(1s)
      expect tab.is_visible("Keep the search to 200 characters.") == (length == 201)
      expect tab.is_visible("+100 km") == (length == 200)
    }
  })
}
