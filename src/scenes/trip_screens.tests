import calls { Seen }
import test_tabs { css }
import server/scenarios { wait }
import ../depot { open_depot, run }
import ../main { play }
import ../trips
import ./page { fill_in_trip }

with scenarios, test_tabs

test "a driver logs a trip, and it's added once whatever the network does" {
  play(() => {
    yard = open_depot()
    tab = yard.dee.open_tab("/trips")
    expect tab.is_visible("No trips have been logged yet.")
    tab.click("Log a trip")
    fill_in_trip(tab)
    tab.click("T1")
    tab.click("T3")
    tab.set_network(each(:ok, :lost_request(1), :lost_reply(1), :repeat(5s)))
    tab.click("Log trip")
    wait(45s)
    expect tab.texts(css("tbody td"))
      == ["Katherine to Kununurra", "28 Feb 2027, 2:30 pm", "Dee", "T1 T3", "1,515 km"]
    expect yard.distances() == [1_515, 0, 1_515]
  })
}

test "a mistake in a trip is explained, and what was typed stays" {
  play(() => {
    yard = open_depot()
    _ = yard.drive(400, -30, -25, [yard.t2])
    tab = yard.dan.open_tab("/trips/new")
    fill_in_trip(tab)
    tab.click("Log trip")
    expect tab.has_text(css("form"), "Tick from 1 to 12 different trailers.")
    tab.click("T2")
    tab.click("Log trip")
    expect tab.has_text(
      css("form"),
      "T2 is already logged on Dee's trip from Alice Springs to Darwin",
    )
    expect tab.value("From") == "Katherine"
  })
}

test "the manager logs a recent route for a driver" {
  play(() => {
    yard = open_depot()
    _ = yard.drive(1_497, -200, -180, [yard.t1])
    tab = yard.manager.open_tab("/trips/new")
    fill_in_trip(tab)
    tab.click("Alice Springs to Darwin")
    expect tab.texts(css("option")).sorted() == ["Choose a driver", "Dan", "Dee", "Manager"]
    tab.type("Driver", "Dan")
    tab.click("T1")
    tab.click("Log trip")
    expect tab.texts(css("tbody td:nth-child(3)")) == ["Dan", "Dee"]
    expect yard.distances() == [2_994, 0, 0]
  })
}

test "the log can be searched, and narrowed to a driver's own trips" {
  play(() => {
    yard = open_depot()
    _ = yard.drive(100, -9, -8, [yard.t1])
    _ = yard.drive(200, -30, -25, [yard.t2])
    _ = yard.dan.send(Server.trips.log(run(yard.dan_id, 300, -20, -15, [yard.t2])))
    (tab, distances) = (yard.dee.open_tab("/trips"), css("tbody td:last-child"))
    expect tab.texts(distances) == ["100 km", "300 km", "200 km"]
    tab.type(css("input[type=search]"), "t2")
    wait(1s)
    expect tab.texts(distances) == ["300 km", "200 km"]
    tab.click("Only mine")
    expect tab.texts(distances) == ["200 km"]
    expect not yard.mick.open_tab("/trips").is_visible("Log a trip")
  })
}

test "a search that's too long is explained, and can be shortened" {
  play(() => {
    yard = open_depot()
    _ = yard.drive(100, -9, -8, [yard.t1])
    (tab, search_box) = (yard.dee.open_tab("/trips"), css("input[type=search]"))
    for length in [201, 200] {
      tab.type(search_box, "a a ".repeat(51).first_bytes(length))
      wait(1s)
      expect tab.is_visible("Keep the search to 200 characters.") == (length == 201)
      expect tab.is_visible("100 km") == (length == 200)
    }
  })
}

test "a driver corrects their trip, and then strikes it out" {
  play(() => {
    yard = open_depot()
    tab = yard.dee.open_tab("/trips/{yard.drive(150, -20, -2, [yard.t1, yard.t2])}")
    tab.click("Correct")
    tab.type("Distance in km", "1500")
    tab.click("T1")
    tab.click("Save correction")
    expect tab.texts(css(".facts dd"))
      == ["1,500 km", "Dee", "28 Feb 2027, 1:00 pm", "1 Mar 2027, 7:00 am"]
    expect tab.texts(css(".road a")) == ["T2"]
    expect tab.has_text(css("ol"), "It had said: Alice Springs to Darwin · 150 km · Dee · T1, T2")
    expect yard.distances() == [0, 1_500, 0]

    tab.click("Strike out")
    tab.click("Strike it out")
    expect tab.has_text(css(".alert"), "Dee struck this trip out") and not tab.is_visible("Correct")
    expect yard.distances() == [0, 0, 0]
    tab.click("Trips")
    expect tab.texts(css("td .badge")) == ["Struck out"]
  })
}

test "another driver can read a trip, but isn't offered a way to change it" {
  play(() => {
    yard = open_depot()
    id = yard.drive(150, -20, -2, [yard.t1])
    tab = yard.dan.open_tab("/trips/{id}")
    expect tab.is_visible("150 km")
      and not tab.is_visible("Correct")
      and not tab.is_visible("Strike out")
    tab.visit("/trips/{id}/correct")
    expect tab.is_visible("Only its driver or the workshop manager can change a trip.")
  })
}

test "two people who correct a trip at once don't undo each other" {
  play(() => {
    yard = open_depot()
    address = "/trips/{yard.drive(150, -20, -2, [yard.t1])}/correct"
    (cab, office) = (yard.dee.open_tab(address), yard.manager.open_tab(address))
    cab.click("T2")
    office.type("Distance in km", "1500")
    office.click("Save correction")
    cab.click("Save correction")
    expect yard.distances() == [1_500, 0, 0]
    cab.click("Save correction")
    expect yard.distances() == [1_500, 1_500, 0]
  })
}

test "a recent route has the distance of its latest trip that wasn't struck out" {
  play(() => {
    yard = open_depot()
    _ = yard.drive(1_497, -100, -80, [yard.t1])
    _ = yard.drive(1_600, -200, -180, [yard.t1])
    mistake = run(yard.dee_id, 15, -30, -10, [yard.t1])
    yard.dee.send(
      Server.trips.strike_out(yard.dee.send(Server.trips.log(mistake)), Seen.of(mistake))
    )
    tab = yard.dan.open_tab("/trips/new")
    tab.click("Alice Springs to Darwin")
    expect tab.value("Distance in km") == "1497"
  })
}
