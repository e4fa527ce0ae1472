// Logging a trip, finding it in the log and putting it right.
import calls { Edit, Seen }
import random
import test_tabs { BrowserTab, css, open_blank_tab }
import server/scenarios { becomes_true, wait }
import ../../share/journey { Journey }
import ../account { sign_in_by_form }
import ../depot { open_depot, run }
import ../main { play }
import ../plans
import ../trip_log
import ../trips
import ./page { fill_in_trip, messages }

with scenarios, test_tabs

// ## Logging

test "a driver logs a trip, and it's added once whatever the network does" {
  play(() => {
    yard = open_depot()
    tab = yard.dee.open_tab("/trips")
    expect tab.is_visible("No trips have been logged yet.")
    tab.click("Log a trip")
    fill_in_trip(tab)
    tab.click("T1")
    tab.click("T3")
    tab.set_network(each(:ok, :lost_request(1), :lost_reply(1), :repeat(5s)))
    tab.click("Log trip")
    wait(45s)
    expect tab.texts(css("tbody td"))
      == ["Katherine to Kununurra", "28 Feb 2027, 2:30 pm", "Dee", "T1 T3", "1,515 km"]
    expect yard.distances() == [1_515, 0, 1_515]
  })
}

test "a mistake in a trip is explained, and what was typed stays" {
  play(() => {
    yard = open_depot()
    _ = yard.drive(400, -30, -25, [yard.t2])
    tab = yard.dan.open_tab("/trips/new")
    fill_in_trip(tab)
    tab.click("Log trip")
    expect tab.has_text(css("form"), "Tick from 1 to 12 different trailers.")
    tab.click("T2")
    tab.click("Log trip")
    expect tab.has_text(
      css("form"),
      "T2 is already logged on Dee's trip from Alice Springs to Darwin",
    )
    expect tab.value("From") == "Katherine"
  })
}

test "a form that's sent blank says what each field needs" {
  play(() => {
    tab = open_depot().dee.open_tab("/trips/new")
    tab.click("Log trip")
    (place, required) = ("Enter a place of up to 60 characters.", "This is required.")
    expect messages(tab)
      == [place, place, required, required, required, "Tick from 1 to 12 different trailers."]
  })
}

test "the manager logs a recent route for a driver" {
  play(() => {
    yard = open_depot()
    _ = yard.drive(1_497, -200, -180, [yard.t1])
    tab = yard.manager.open_tab("/trips/new")
    fill_in_trip(tab)
    tab.click("Alice Springs to Darwin")
    expect tab.texts(css("option")).sorted() == ["Choose a driver", "Dan", "Dee", "Manager"]
    tab.type("Driver", "Dan")
    tab.click("T1")
    tab.click("Log trip")
    expect tab.texts(css("tbody td:nth-child(3)")) == ["Dan", "Dee"]
    expect yard.distances() == [2_994, 0, 0]
  })
}

test "a recent route has the distance of its latest trip that wasn't struck out" {
  play(() => {
    yard = open_depot()
    _ = yard.drive(1_497, -100, -80, [yard.t1])
    _ = yard.drive(1_600, -200, -180, [yard.t1])
    mistake = run(yard.dee_id, 15, -30, -10, [yard.t1])
    yard.dee.send(
      Server.trips.strike_out(yard.dee.send(Server.trips.log(mistake)), Seen.of(mistake))
    )
    tab = yard.dan.open_tab("/trips/new")
    tab.click("Alice Springs to Darwin")
    expect tab.value("Distance in km") == "1497"
  })
}

test "a retired trailer is listed apart, and can be logged on a trip from before then" {
  play(() => {
    yard = open_depot()
    office = yard.manager.open_tab("/trailers/{yard.t3}")
    office.click("Retire")
    office.click("Retire it")
    expect office.is_visible("This trailer was retired on 1 Mar 2027, 9:00 am.")

    tab = yard.dee.open_tab("/trips/new")
    tab.click("Retired trailers")
    expect tab.texts(css("details .tick b")) == ["T3"]
    expect tab.texts(css("fieldset > .ticks b")) == ["T1", "T2"]
    fill_in_trip(tab)
    tab.type("Distance in km", "320")
    tab.type("Departure", "2027-02-28T06:00")
    tab.type("Arrival", "2027-02-28T10:00")
    tab.click("T3")
    tab.click("Log trip")
    expect yard.distances() == [0, 0, 320]
  })
}

test "a mechanic gets no form for logging a trip" {
  play(() => {
    tab = open_depot().mick.open_tab("/trips/new")
    expect tab.count(css("form")) == 0
    expect tab.is_visible("Only drivers and the workshop manager can log trips.")
  })
}

// ## The log

test "the log can be searched, and narrowed to a driver's own trips" {
  play(() => {
    yard = open_depot()
    _ = yard.drive(100, -9, -8, [yard.t1])
    _ = yard.drive(200, -30, -25, [yard.t2])
    _ = yard.dan.send(Server.trips.log(run(yard.dan_id, 300, -20, -15, [yard.t2])))
    (tab, distances) = (yard.dee.open_tab("/trips"), css("tbody td:last-child"))
    expect tab.texts(distances) == ["100 km", "300 km", "200 km"]
    tab.type(css("input[type=search]"), "t2")
    wait(1s)
    expect tab.texts(distances) == ["300 km", "200 km"]
    tab.click("Only mine")
    expect tab.texts(distances) == ["200 km"]
    expect not yard.mick.open_tab("/trips").is_visible("Log a trip")
  })
}

test "a search that's too long is explained, and can be shortened" {
  play(() => {
    yard = open_depot()
    _ = yard.drive(100, -9, -8, [yard.t1])
    (tab, search_box) = (yard.dee.open_tab("/trips"), css("input[type=search]"))
    for length in [201, 200] {
      tab.type(search_box, "a a ".repeat(51).first_bytes(length))
      wait(1s)
      expect tab.is_visible("Keep the search to 200 characters.") == (length == 201)
      expect tab.is_visible("100 km") == (length == 200)
    }
  })
}

// ## Correcting and striking out

test "a driver corrects their trip, and then strikes it out" {
  play(() => {
    yard = open_depot()
    tab = yard.dee.open_tab("/trips/{yard.drive(150, -20, -2, [yard.t1, yard.t2])}")
    tab.click("Correct")
    tab.type("Distance in km", "1500")
    tab.click("T1")
    tab.click("Save correction")
    expect tab.texts(css(".facts dd"))
      == ["1,500 km", "Dee", "28 Feb 2027, 1:00 pm", "1 Mar 2027, 7:00 am"]
    expect tab.texts(css(".road a")) == ["T2"]
    expect tab.has_text(css("ol"), "It had said: Alice Springs to Darwin · 150 km · Dee · T1, T2")
    expect yard.distances() == [0, 1_500, 0]

    tab.click("Strike out")
    tab.click("Strike it out")
    expect tab.has_text(css(".alert"), "Dee struck this trip out") and not tab.is_visible("Correct")
    expect yard.distances() == [0, 0, 0]
    tab.click("Trips")
    expect tab.texts(css("td .badge")) == ["Struck out"]
  })
}

test "another driver can read a trip, but isn't offered a way to change it" {
  play(() => {
    yard = open_depot()
    id = yard.drive(150, -20, -2, [yard.t1])
    tab = yard.dan.open_tab("/trips/{id}")
    expect tab.is_visible("150 km")
      and not tab.is_visible("Correct")
      and not tab.is_visible("Strike out")
    tab.visit("/trips/{id}/correct")
    expect tab.is_visible("Only its driver or the workshop manager can change a trip.")
  })
}

test "two people who correct a trip at once don't undo each other" {
  play(() => {
    yard = open_depot()
    address = "/trips/{yard.drive(150, -20, -2, [yard.t1])}/correct"
    (cab, office) = (yard.dee.open_tab(address), yard.manager.open_tab(address))
    cab.click("T2")
    office.type("Distance in km", "1500")
    office.click("Save correction")
    cab.click("Save correction")
    expect yard.distances() == [1_500, 0, 0]
    cab.click("Save correction")
    expect yard.distances() == [1_500, 1_500, 0]
  })
}

// ## Old arrivals
// A trip with the wrong year counts toward no job, so an arrival over 14 days ago has to be
// confirmed.

fn type_times(tab: BrowserTab, day: Str, arrival: Str = "09:00") {
  tab.type("Departure", "{day}T01:00")
  tab.type("Arrival", "{day}T{arrival}")
}

test "a trip with last year's date is questioned, and reaches the board once it's put right" {
  play(() => {
    yard = open_depot()
    yard.set_job(yard.t1, "Brakes", 3_000, last_done: -30 * 24)
    _ = yard.drive(2_000, -120, -100, [yard.t1])
    tab = yard.dee.open_tab("/trips/new")
    tab.click("Alice Springs to Darwin")
    tab.type("Distance in km", "1500")
    tab.click("T1")
    type_times(tab, "2026-02-28")
    tab.click("Log trip")
    expect yard.distances() == [2_000, 0, 0]
    expect tab.has_text(css("dialog"), "Did it arrive on 28 Feb 2026, 9:00 am?")
    expect tab.has_text(css("dialog"), "366 days ago")

    tab.click("No, change it")
    expect yard.distances() == [2_000, 0, 0]
    type_times(tab, "2027-02-28")
    tab.click("Log trip")
    expect tab.address() == "/trips" and yard.distances() == [3_500, 0, 0]
    tab.click("Workshop")
    expect tab.texts(css(".lane-due .heading > *")) == ["T1", "Brakes", "500 km over"]
  })
}

test "the manager is asked too, and asked again only for a correction that changes the arrival" {
  play(() => {
    yard = open_depot()
    _ = yard.drive(100, -340, -(13 * 24 + 23), [yard.t2])
    tab = yard.manager.open_tab("/trips/new")
    tab.click("Alice Springs to Darwin")
    tab.type("Driver", "Dee")
    tab.click("T1")
    type_times(tab, "2027-02-14")
    tab.click("Log trip")
    expect tab.has_text(css("dialog"), "15 days ago") and yard.distances() == [0, 100, 0]
    tab.set_network(each(:ok, :lost_request(1), :lost_reply(1), :repeat(5s)))
    tab.click("Yes, save it")
    wait(45s)
    expect tab.count(css("tbody tr")) == 2 and yard.distances() == [100, 100, 0]

    tab.set_network(:ok)
    tab.click(css("tbody tr:last-child a"))
    tab.click("Correct")
    tab.type("Distance in km", "700")
    tab.click("Save correction")
    expect yard.distances() == [700, 100, 0]

    tab.click("Correct")
    tab.type("Arrival", "2027-02-14T10:00")
    tab.click("Save correction")
    expect tab.has_text(css("dialog"), "Did it arrive on 14 Feb 2027, 10:00 am?")
    tab.click("Yes, save it")
    expect tab.texts(css(".facts dd"))[3] == "14 Feb 2027, 10:00 am"
  })
}

test "a plan is kept until its old arrival is confirmed, and a changed one is asked about again" {
  play(() => {
    yard = open_depot()
    id = yard.plan(900, -8, 1, [yard.t1])

    // At 9:00 there, it's still the day before in UTC.
    tab = open_blank_tab()
    tab.set_time_zone("Australia/Darwin")
    tab.visit("/plans/{id}/log")
    sign_in_by_form(tab, "dee", "a-password")
    type_times(tab, "2026-01-01")
    tab.click("Log trip")
    expect tab.has_text(css("dialog"), "Did it arrive on 1 Jan 2026, 9:00 am?")
    tab.click("No, change it")
    type_times(tab, "2027-01-01")
    tab.click("Log trip")
    expect tab.has_text(css("dialog"), "Did it arrive on 1 Jan 2027, 9:00 am?")
    expect yard.distances() == [0, 0, 0] and yard.listed_plans().size == 1
    tab.click("Yes, save it")
    expect yard.distances() == [900, 0, 0] and yard.listed_plans().is_empty()
  })
}

test "the server takes an old arrival, however old, only if that very one is confirmed" {
  play(() => {
    yard = open_depot()
    (driven, planned) =
      (run(yard.dee_id, 1, -9, -1, [yard.t1]), run(yard.dee_id, 1, 1, 9, [yard.t1]))
    (trip_id, plan_id) =
      (yard.dee.send(Server.trips.log(driven)), yard.dee.send(Server.plans.add(planned)))
    (days, shown_days) = each((15, "15"), (700_000, "700,000"))
    late = run(yard.dee_id, 500, -24 * days - 5, -24 * days, [yard.t2])
    (client, way) = (each(copy yard.dee, copy yard.manager), each("log", "log a plan", "correct"))
    for confirmed in [none, some(late.arrival + 1m), some(late.arrival)] {
      expect yard.distances() == [1, 0, 0]
      reply = match way {
        "log" => client.post_call(Server.trips.log(late, confirmed_arrival: confirmed))
        "correct" => client.post_call(
          Server.trips.correct(trip_id, Edit.of(driven, late), confirmed_arrival: confirmed)
        )
        else => client.post_call(
          Server.plans.log_as_driven(plan_id, Seen.of(planned), late, confirmed_arrival: confirmed)
        )
      }

      expect reply.contains("{shown_days} days ago") == (confirmed != late.arrival)
    }

    expect yard.distances()[1] == 500
  })
}

test "confirming an arrival doesn't wipe out a change that was made while it was being asked" {
  play(() => {
    yard = open_depot()
    saved = run(yard.dee_id, 100, -9, -1, [yard.t1])
    id = yard.dee.send(Server.trips.log(saved))
    tab = yard.dee.open_tab("/trips/{id}/correct")
    type_times(tab, "2027-01-01")
    tab.click("Save correction")
    changed = Journey { ..saved, km: 250 }
    _ = yard.manager.send(Server.trips.correct(id, Edit.of(saved, changed)))
    wait(each(0s, 5s))
    tab.click("Yes, save it")
    expect yard.mick.send(Server.trip_log.one(id)).shown.journey == changed

    tab.click("Save correction")
    tab.click("Yes, save it")
    expect tab.texts(css(".facts dd"))
      == ["250 km", "Dee", "1 Jan 2027, 1:00 am", "1 Jan 2027, 9:00 am"]
  })
}

test "an old trip that's confirmed is said to be saved, and nothing warns that it may not be" {
  play(() => {
    yard = open_depot()
    plan_id = yard.plan(100, 1, 5, [yard.t1])
    tab = yard.dee.open_tab("/trips/new")
    fill_in_trip(tab, month: "2027-01")
    tab.click("T2")
    tab.click("Log trip")
    tab.click("Yes, save it")
    expect messages(tab) == ["The trip is in the log."] and tab.count(css("tbody tr")) == 1
    wait(1m)
    tab.click("Katherine to Kununurra")
    expect messages(tab).is_empty()

    tab.click("Correct")
    tab.type("Arrival", "2027-01-28T15:30")
    tab.click("Save correction")
    tab.click("Yes, save it")
    expect messages(tab).is_empty() and tab.is_visible("28 Jan 2027, 3:30 pm")

    tab.visit("/plans/{plan_id}/log")
    fill_in_trip(tab, month: "2027-01")
    tab.click("Log trip")
    tab.click("Yes, save it")
    expect messages(tab) == ["The trip is in the log."] and yard.distances() == [1_515, 1_515, 0]
  })
}

// A double isn't refused until its arrival has been confirmed, if that's old.
type Detour = declined | escaped | no_distance | double

test "however a trip's form gets to a save, the page then says only that it's saved" {
  set_time_limit(3m)
  (way, is_old) = (each("log", "log a plan", "correct"), each(true, false))
  detour_count = each(0..5)
  play(() => {
    yard = open_depot()
    var dice = random.new(detour_count), detours: List<Detour> = Detour.all
    dice.shuffle(edit detours)
    (day, start) = if is_old { ("2027-02-01", -28 * 24 - 8) } else { ("2027-02-28", -24 - 8) }
    other = run(yard.dan_id, 1, start, start + 1, [yard.t3])
    _ = yard.dan.send(Server.trips.log(other, confirmed_arrival: other.arrival))
    (address, button) = match way {
      "log" => (Text("/trips/new"), "Log trip")
      "correct" => ("/trips/{yard.drive(100, -5, -1, [yard.t1])}/correct", "Save correction")
      else => ("/plans/{yard.plan(100, 1, 5, [yard.t1])}/log", "Log trip")
    }

    tab = yard.dee.open_tab(address)
    fill_in_trip(tab)
    type_times(tab, day)
    if way == "log" { tab.click("T1") }
    for detour in detours[..detour_count] {
      match detour {
        :declined if is_old => {
          tab.click(button)
          tab.click("No, change it")
        }
        :escaped if is_old => {
          tab.click(button)
          tab.press("escape")
        }
        :double => {
          tab.click("T3")
          tab.click(button)
          if is_old { tab.click("Yes, save it") }
          expect messages(tab).any(it => it.contains("T3 is already logged"))
          tab.click("T3")
        }
        else => {
          tab.type("Distance in km", "0")
          tab.click(button)
          tab.type("Distance in km", "1515")
        }
      }
    }

    if is_old { tab.click(button) }
    tab.set_network(match detour_count % 3 {
      0 => :ok
      1 => :lost_request(1)
      else => :lost_reply(1)
    })

    tab.click(if is_old { "Yes, save it" } else { button })
    expect becomes_true(45s, () => tab.address() != address)
    expect messages(tab) == if way == "correct" { [] } else { ["The trip is in the log."] }
    wait(1m)
    tab.click("Trailers")
    expect messages(tab).is_empty() and yard.distances() == [1_515, 0, 1]
  })
}
