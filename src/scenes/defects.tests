// Reporting a defect, judging it and repairing it, and what it does to its trailer meanwhile.
import calls { Edit, Seen }
import test_tabs { BrowserTab, css }
import server/scenarios { kill, start, wait }
import ../../share/defect { Severity }
import ../../share/journey { Journey }
import ../defects
import ../depot { Depot, add_trailer, open_depot, run }
import ../main { play }
import ../people
import ../plans
import ../repairs
import ../trailers
import ./page { lane, messages }

with scenarios, test_tabs

// T1 and T2 each have a 3,000 km Brakes job that stands at 1,000 km, and T3 has no jobs.
fn used_depot() -> Depot {
  yard = open_depot()
  yard.set_job(yard.t1, "Brakes", 3_000)
  yard.set_job(yard.t2, "Brakes", 3_000)
  _ = yard.drive(1_000, -50, -30, [yard.t1, yard.t2])
  yard
}

// What the list of trailers says of each.
fn conditions(yard: Depot) -> List<Text> {
  yard.mo.open_tab("/trailers").texts(css("tbody .status"))
}

// ## Reporting

test "a driver reports a defect once, whatever the network does" {
  play(() => {
    yard = open_depot()
    tab = yard.dee.open_tab("/trailers/{yard.t1}")
    expect tab.is_visible("This trailer has no open defects.")
    tab.click("Report a defect")
    tab.type("What's wrong?", "Air leak")
    tab.click("Unsafe")
    tab.set_network(each(:ok, :lost_request(1), :lost_reply(1), :repeat(5s)))
    tab.click("Report it")
    wait(45s)
    expect tab.texts(css(".defect h3, .defect .badge, .defect p"))
      == ["Air leak", "Unsafe", "Reported by Dee, 1 Mar 2027, 9:00 am"]
    expect yard.defects(yard.t1).size == 1 and messages(tab).is_empty()
  })
}

test "the form chooses nothing for them, and isn't sent until it's filled in" {
  play(() => {
    yard = open_depot()
    tab = yard.mick.open_tab("/trailers/{yard.t1}")
    tab.click("Report a defect")
    expect not tab.is_checked("Safe to run") and not tab.is_checked("Unsafe")
    (fault, chooses) = each((" ", true), ("x".repeat(201)[..], true), ("Air leak", false))
    tab.type("What's wrong?", fault)
    if chooses { tab.click("Safe to run") }
    tab.click("Report it")
    expect tab.count(css(".field-error")) == 1 and yard.defects(yard.t1).is_empty()
  })
}

test "a trip's screen takes a report on each trailer that isn't retired, and shows what's known" {
  play(() => {
    yard = open_depot()
    trip_id = yard.drive(400, -9, -1, [yard.t1, yard.t2, yard.t3])
    _ = yard.report(yard.t2, "Torn mudflap", :safe)
    yard.manager.send(Server.trailers.set_retired(yard.t3, true))
    tab = yard.dan.open_tab("/trips/{trip_id}")
    expect tab.texts(css("main button")) == ["Report a defect on T1", "Report a defect on T2"]
    tab.click("Report a defect on T1")
    expect not tab.is_visible("Already reported")
    tab.type("What's wrong?", "Air leak")
    tab.click("Unsafe")
    tab.click("Report it")

    tab.click("Report a defect on T2")
    expect tab.texts(css(".defect-line")) == ["Safe to run Torn mudflap"]
    expect tab.value("What's wrong?") == "" and not tab.is_checked("Unsafe")
    expect yard.defects(yard.t1).map(it => (it.fault, it.severity)) == [("Air leak", :unsafe)]
    tab.visit("/trailers/{yard.t3}")
    expect not tab.is_visible("Report a defect")
  })
}

test "what was typed about one trailer doesn't come back for another" {
  play(() => {
    yard = open_depot()
    tab = yard.dee.open_tab("/trips/{yard.drive(400, -9, -1, [yard.t1, yard.t2])}")
    tab.click("Report a defect on T1")
    tab.type("What's wrong?", "Torn mudflap")
    tab.click("Safe to run")
    wait(5s)
    tab.reload()
    tab.click("Report a defect on T2")
    expect tab.value("What's wrong?") == "" and not tab.is_checked("Safe to run")
  })
}

test "a report is saved once, leaves the board with its trailer, and comes back with it" {
  play(() => {
    yard = used_depot()
    tab = yard.dee.open_tab("/trailers/{yard.t1}")
    tab.click("Report a defect")
    tab.type("What's wrong?", "Air leak")
    tab.click("Unsafe")
    tab.set_network(:lost_reply(1))
    tab.click("Report it")
    wait(45s)
    expect yard.defects(yard.t1).size == 1

    yard.manager.send(Server.trailers.set_retired(yard.t1, true))
    expect lane(yard.mick.open_tab("/workshop"), "due").is_empty()
    expect yard.report(yard.t1, "Bald tyre", :unsafe) fails e and e.message.contains("retired")
    kill()
    start([])
    yard.manager.send(Server.trailers.set_retired(yard.t1, false))
    expect conditions(yard)[0] == "Off the road"
    expect lane(yard.mick.open_tab("/workshop"), "due") == ["T1, Air leak, Unsafe"]
  })
}

// ## Raising, lowering and dismissing

test "the manager dismisses a defect, which then leaves the trailer's screen" {
  play(() => {
    yard = open_depot()
    _ = yard.report(yard.t1, "Air leak", :unsafe)
    tab = yard.manager.open_tab("/trailers/{yard.t1}")
    tab.click("Dismiss: Air leak")
    tab.type("Reason", "Wrong trailer")
    tab.click("Dismiss it")
    expect tab.is_visible("This trailer has no open defects.")
      and not tab.is_visible("Off the road")
  })
}

test "a reason that was typed for one defect doesn't come back for another" {
  play(() => {
    yard = open_depot()
    for fault in ["Air leak", "Bald tyre"] { _ = yard.report(yard.t1, fault, :unsafe) }
    tab = yard.manager.open_tab("/trailers/{yard.t1}")
    tab.click("Dismiss: Air leak")
    tab.type("Reason", "Wrong trailer")
    wait(5s)
    tab.reload()
    tab.click("Dismiss: Bald tyre")
    expect tab.value("Reason") == ""
  })
}

test "a defect that's raised during a dismissal stays, until the manager says why it's safe" {
  play(() => {
    yard = used_depot()
    _ = yard.report(yard.t2, "Cracked lens", :safe)
    wait(2h)
    (manager, dan) =
      (yard.manager.open_tab("/trailers/{yard.t2}"), yard.dan.open_tab("/trailers/{yard.t2}"))
    manager.click("Dismiss: Cracked lens")
    manager.type("Reason", "Only dirt")

    // The manager's page may or may not have heard of the raising.
    has_heard = each(true, false)
    if not has_heard {
      manager.set_network(:late_request(20s))
      manager.click("Dismiss it")
    }

    dan.click("Raise to unsafe: Cracked lens")
    dan.click("Yes, it's unsafe")
    wait(5s)
    if has_heard { manager.click("Dismiss it") }
    manager.set_network(:ok)
    wait(1m)
    expect manager.count(css("dialog .form-error")) == 1 and manager.value("Reason") == "Only dirt"
    expect manager.texts(css("dialog .defect-line")) == ["Unsafe Cracked lens"]
    expect conditions(yard)[1] == "Off the road"
    for tab in [copy dan, yard.mick.open_tab("/trailers/{yard.t2}")] {
      expect not tab.is_visible("Lower to safe") and not tab.is_visible("Dismiss")
    }

    manager.click("Cancel")
    manager.click("Lower to safe: Cracked lens")
    manager.type("Reason", " ")
    manager.click("Lower it")
    expect manager.is_visible("Give a reason, in up to 200 characters.")
    expect yard.is_off_the_road(yard.t2)
    manager.type("Reason", "Taped up")
    manager.click("Lower it")
    expect conditions(yard)[1] == "Up to date" and messages(manager).is_empty()
    expect manager.texts(css("tbody b, tbody small, td:nth-child(2), td:nth-child(3)"))[..10] == [
      "Lowered to safe: Cracked lens", "Taped up", "1 Mar 2027, 11:01 am", "Manager",
      "Raised to unsafe: Cracked lens", "1 Mar 2027, 11:00 am", "Dan",
      "Reported as safe to run: Cracked lens", "1 Mar 2027, 9:00 am", "Dee",
    ]
  })
}

// ## On the board

test "unsafe defects head what's due, and safe ones follow what's coming up" {
  play(() => {
    yard = used_depot()
    (t4, t5) = (add_trailer(yard.manager, "T4"), add_trailer(yard.manager, "T5"))
    _ = yard.report(t4, "Torn mudflap", :safe)
    _ = yard.report(yard.t1, "Air leak", :unsafe)
    _ = yard.plan(500, 96, 106, [yard.t2])
    wait(24h)
    _ = yard.report(yard.t2, "Bald tyre", :unsafe)
    yard.set_job(yard.t3, "Grease", 1_400)
    yard.set_job(t5, "Tyres", 2_000)
    _ = yard.drive(1_900, -20, -10, [yard.t3, t5])
    tab = yard.mick.open_tab("/workshop")
    expect tab.texts(css(".lane h2")) == ["Due now 3", "Coming up 2", "In the workshop 0"]
    expect lane(tab, "due")
      == ["T2, Bald tyre, Unsafe", "T1, Air leak, Unsafe", "T3, Grease, 500 km over"]
    expect tab.texts(css(".lane-due .reported, .need")) == [
      "Reported by Dee, 2 Mar 2027, 9:00 am",
      "Booked for Darwin on 5 Mar 2027, 9:00 am",
      "Reported by Dee, 1 Mar 2027, 9:00 am",
    ]
    expect lane(tab, "coming_up") == ["T5, Tyres, 100 km to go", "T4, Torn mudflap, Safe to run"]
  })
}

test "only an unsafe defect is moved up by a plan, and the board needs no jobs to show it" {
  play(() => {
    yard = open_depot()
    _ = yard.plan(100, 30, 40, [yard.t1, yard.t2])
    _ = yard.plan(100, 10, 20, [yard.t1])
    severity = each(Severity.safe, Severity.unsafe)
    for (trailer_id, fault) in [
      (copy yard.t3, "A"),
      (copy yard.t2, "B"),
      (copy yard.t1, "C"),
      (copy yard.t2, "D"),
    ] {
      _ = yard.report(trailer_id, fault, severity)
    }

    tab = yard.mo.open_tab("/workshop")
    expect tab.texts(css(".lane h3"))
      == if severity is :safe { ["A", "B", "C", "D"] } else { ["C", "B", "D", "A"] }
    expect tab.texts(css(".need")).sorted() == [
      "Booked for Darwin on 1 Mar 2027, 7:00 pm",
      "Booked for Darwin on 2 Mar 2027, 3:00 pm",
      "Booked for Darwin on 2 Mar 2027, 3:00 pm",
    ]
  })
}

test "the board says if a defect's plan looks logged" {
  play(() => {
    yard = open_depot()
    _ = yard.plan(100, -5, 5, [yard.t1])
    _ = yard.drive(100, -5, -1, [yard.t1])
    _ = yard.report(yard.t1, "Air leak", :unsafe)
    tab = yard.mo.open_tab("/workshop")
    expect lane(tab, "due") == ["T1, Air leak, Unsafe"] and tab.is_visible("May already be logged")
  })
}

// ## Repairing

test "a mechanic repairs a defect once, whatever the network does, and then strikes that out" {
  play(() => {
    yard = open_depot()
    _ = yard.report(yard.t1, "Air leak", :unsafe)
    tab = yard.mick.open_tab("/trailers/{yard.t1}")
    for button in ["Claim", "Hand back", "Claim", "Sign off"] {
      tab.click("{button} Air leak on T1")
    }

    tab.type("What was done?", "Replaced hose")
    tab.set_network(each(:ok, :lost_request(1), :lost_reply(1), :repeat(5s)))
    tab.click("Sign it off")
    wait(45s)
    tab.set_network(:ok)
    expect tab.count(css(".defect")) == 0 and not tab.is_visible("Off the road")

    tab.click("Workshop")
    expect tab.texts(css(".list b, .list small"))
      == ["Repaired: Air leak", "Mick, 1 Mar 2027, 9:00 am", "Replaced hose"]
    tab.click("Strike out Air leak on T1")
    tab.click("Strike it out")
    expect tab.is_visible("Struck out by Mick") and yard.is_off_the_road(yard.t1)
  })
}

test "a mechanic is stopped and shown it, if a defect is raised as they're signing it off" {
  play(() => {
    yard = open_depot()
    id = yard.report(yard.t1, "Torn mudflap", :safe)
    yard.claim_defect(yard.t1, id)
    tab = yard.mick.open_tab(each("/workshop", "/trailers/{yard.t1}"[..]))
    tab.click("Sign off Torn mudflap on T1")
    tab.type("What was done?", "Trimmed it")
    yard.dan.send(Server.defects.raise(id))
    wait(5s)
    tab.click("Sign it off")
    expect tab.count(css("dialog .form-error")) == 1 and yard.is_off_the_road(yard.t1)
    expect tab.texts(css("dialog .defect-line")) == ["Unsafe Torn mudflap"]
    tab.click("Sign it off")
    expect not yard.is_off_the_road(yard.t1)
  })
}

test "a trip is counted as usual, and a repair that's struck out takes the trailer off the road again" {
  play(() => {
    yard = used_depot()
    id = yard.report(yard.t1, "Air leak", :unsafe)
    _ = yard.drive(400, -6, -1, [yard.t1])
    expect yard.job(yard.t1, "Brakes").wear.run_km == 1_400
    claiming = Server.repairs.claim_defect(yard.defect_card(yard.t1, id))
    expect yard.dee.send(claiming) fails e and e.kind is :forbidden
    tab = yard.mick.open_tab("/workshop")
    tab.click("Claim Air leak on T1")
    for call in [claiming, Server.repairs.sign_off(yard.defect_card(yard.t1, id), "Done")] {
      expect yard.mo.send(call) fails e and e.message == "Mick has claimed that defect."
    }

    tab.click("Sign off Air leak on T1")
    tab.click("Sign it off")
    expect tab.count(css(".field-error")) == 1 and yard.is_off_the_road(yard.t1)
    tab.type("What was done?", "Replaced hose")
    tab.click("Sign it off")
    expect conditions(yard)[0] == "Up to date" and yard.job(yard.t1, "Brakes").wear.run_km == 1_400

    tab.visit("/trailers/{yard.t1}")
    tab.type("Search the history", "hose")
    wait(1s)
    expect tab.texts(css("tbody b, tbody small")) == ["Repaired: Air leak", "Replaced hose"]
    expect tab.texts(css("tbody td:last-child")) == ["1,400 km"]
    tab.click("Strike out Air leak on T1")
    tab.click("Strike it out")
    expect tab.is_visible("Replaced hose") and tab.is_visible("Struck out by Mick")
    expect tab.is_visible("Off the road")
    tab.click("Workshop")
    expect lane(tab, "due") == ["T1, Air leak, Unsafe"] and tab.is_visible("Claim Air leak on T1")
  })
}

// ## Off the road

// T1 is off the road, and T2 has a defect that's safe to run.
fn leaky_depot() -> Depot {
  yard = open_depot()
  yard.set_job(yard.t1, "Brakes", 3_000)
  yard.set_job(yard.t2, "Brakes", 3_000)
  _ = yard.report(yard.t1, "Air leak", :unsafe)
  _ = yard.report(yard.t2, "Torn mudflap", :safe)
  yard
}

fn spares(tab: BrowserTab) -> List<Text> { tab.texts(css(".spares a")) }

test "only an unsafe defect makes a trailer read as off the road, even once it's retired" {
  play(() => {
    yard = leaky_depot()
    tab = yard.dan.open_tab("/trailers")
    expect tab.texts(css("tbody .status")) == ["Off the road", "Up to date", "No jobs set"]
    tab.click("T1")
    expect tab.is_visible("Off the road") and tab.is_visible("Air leak")
    tab.visit("/trailers/{yard.t2}")
    expect not tab.is_visible("Off the road") and tab.is_visible("Torn mudflap")

    yard.manager.send(Server.trailers.set_retired(yard.t1, true))
    tab.visit("/trailers")
    expect tab.texts(css("tr:last-child .status")) == ["Retired", "Off the road"]
  })
}

test "it reads so wherever trailers are ticked" {
  play(() => {
    yard = leaky_depot()
    path = each("/trips/new", "/plans/new", "/trailers/{yard.t3}"[..])
    tab = yard.manager.open_tab(path)
    if path.starts_with("/trailers") {
      tab.click("Set a job")
      tab.click("Set the same job for other trailers")
    }

    expect tab.texts(css(".tick:has(.badge) b, .tick .badge")) == ["T1", "Off the road"]
    expect tab.attribute("T1", "aria-description") == "Off the road"
  })
}

test "a forecast rules it out for its unsafe defects, even if it's booked, and offers a safe one" {
  play(() => {
    yard = open_depot()
    if each(true, false) { _ = yard.plan(100, 20, 40, [yard.t1]) }
    _ = yard.report(yard.t1, "Air leak", :unsafe)
    _ = yard.report(yard.t1, "Dim lamp", :safe)
    _ = yard.report(yard.t1, "Bald tyre", :unsafe)
    _ = yard.report(yard.t2, "Torn mudflap", :safe)
    tab = yard.dee.open_tab("/plans/{yard.plan(1_500, 20, 40, [yard.t3])}")
    expect tab.texts(css(".spares a, .spares .defect-line")) == ["T2", "Safe to run Torn mudflap"]
    tab.click("Why not the others?")
    expect tab.texts(css(".ruled-out a, .ruled-out small"))
      == ["T1", "It's off the road for “Air leak” and “Bald tyre”."]

    tab.click("Swap T3")
    tab.click("T2 · Flat top")
    expect tab.texts(css(".outlook .defect-line")) == ["Safe to run Torn mudflap"]
    expect not tab.is_visible("Trailer off the road")
  })
}

test "a spare that's reported unsafe can't be planned, even by the manager" {
  play(() => {
    yard = used_depot()
    planned = run(yard.dan_id, 1_500, 24, 40, [yard.t2])
    id = yard.dan.send(Server.plans.add(planned))
    tab = yard.dan.open_tab("/plans/{id}")
    expect spares(tab) == ["T1", "T3"] and tab.is_visible("It arrives with 500 km to its next job.")
    _ = yard.report(yard.t1, "Air leak", :unsafe)
    wait(5s)
    expect conditions(yard)[0] == "Off the road" and spares(tab) == ["T3"]
    tab.click("Why not the others?")
    expect tab.texts(css(".ruled-out small")) == ["It's off the road for “Air leak”."]

    refusal = "T1 is off the road for “Air leak”."
    for person in [copy yard.dan, copy yard.manager] {
      expect person.send(Server.plans.swap(id, Seen.of(planned), yard.t2, yard.t1)) fails e
        and e.message == "T1 is no longer a spare for this trip."
      longer = Journey { ..planned, trailer_ids: [yard.t2, yard.t1] }
      expect person.send(Server.plans.update(id, Edit.of(planned, longer))) fails e
        and e.message == refusal
      expect person.send(Server.plans.add(run(yard.dan_id, 100, 50, 60, [yard.t1]))) fails e
        and e.message == refusal
    }

    tab.click("Change")
    tab.click("T1")
    tab.click("Save plan")
    expect tab.is_visible(refusal) and yard.listed_plans().map(it => it.shown.journey) == [planned]
  })
}

test "a trailer is a spare once its last unsafe defect has gone, unless a safe one is claimed" {
  play(() => {
    yard = used_depot()
    id = yard.dan.send(Server.plans.add(run(yard.dan_id, 1_500, 24, 40, [yard.t2])))
    (leak, tyre) =
      (yard.report(yard.t1, "Air leak", :unsafe), yard.report(yard.t1, "Bald tyre", :unsafe))
    mudflap = yard.report(yard.t1, "Torn mudflap", :safe)
    yard.repair(yard.t1, leak, "Replaced hose")
    expect conditions(yard)[0] == "Off the road"
    yard.manager.send(Server.defects.dismiss(yard.defect_card(yard.t1, tyre), "Wrong trailer"))
    (plan, board) = (yard.dan.open_tab("/plans/{id}"), yard.mo.open_tab("/workshop"))
    expect plan.texts(css(".spares a, .spares .defect-line"))
      == ["T1", "Safe to run Torn mudflap", "T3"]

    yard.claim_defect(yard.t1, mudflap)
    wait(5s)
    expect spares(plan) == ["T3"] and lane(board, "claimed") == ["T1, Torn mudflap, Safe to run"]
    for call in [
      Server.trailers.set_retired(yard.t1, true),
      Server.defects.dismiss(yard.defect_card(yard.t1, mudflap), "It's fine"),
    ] {
      expect yard.manager.send(call) fails e and e.message.contains("Mick has claimed")
    }

    yard.manager.send(Server.people.set_disabled(yard.mick_id, true))
    wait(5s)
    expect spares(plan) == ["T1", "T3"] and lane(board, "claimed").is_empty()
    expect lane(board, "coming_up") == ["T1, Torn mudflap, Safe to run"]
  })
}

test "a plan's form names the defect as soon as the trailer is ticked" {
  play(() => {
    yard = leaky_depot()
    tab = yard.dee.open_tab("/plans/{yard.plan(1_500, 20, 40, [yard.t2])}/edit")
    tab.click("T1")
    wait(1s)
    expect tab.texts(css(".outlook .heading .badge, .outlook p")) == [
      "Off the road",
      "Unsafe Air leak",
      "Makes the distance",
      "Safe to run Torn mudflap",
      "It arrives with 1,500 km to its next job.",
    ]
  })
}

test "a plan that already has it says so on Plans, on Trips and on its own screen" {
  play(() => {
    yard = open_depot()
    id = yard.plan(1_500, 20, 40, [yard.t1, yard.t2])
    tab = yard.dee.open_tab(each("/plans", "/trips", "/plans/{id}"[..]))
    _ = yard.report(yard.t2, "Torn mudflap", :safe)
    wait(5s)
    expect not tab.is_visible("Trailer off the road")
    _ = yard.report(yard.t1, "Air leak", :unsafe)
    wait(5s)
    expect tab.is_visible("Trailer off the road") and tab.texts(css(".road .flagged")) == ["T1"]
  })
}

test "a plan keeps a trailer that goes off the road, until it's swapped out for good" {
  play(() => {
    yard = used_depot()
    id = yard.dan.send(Server.plans.add(run(yard.dan_id, 2_500, 24, 40, [yard.t1, yard.t2])))
    _ = yard.report(yard.t1, "Air leak", :unsafe)
    tab = yard.dan.open_tab("/plans/{id}")
    expect tab.is_visible("Trailer off the road")
    expect tab.texts(css(".outlook .defect-line")) == ["Unsafe Air leak"]
    expect tab.texts(css(".falling-due li"))
      == ["Brakes falls due 2,000 km in", "Brakes falls due 2,000 km in"]

    tab.click("Change")
    tab.type("Departure", "2027-03-03T09:00")
    tab.type("Arrival", "2027-03-04T01:00")
    tab.type("Distance in km", "1500")
    tab.click("Save plan")
    expect tab.address() == "/plans/{id}"
    expect tab.texts(css(".outlook .plate, .outlook .heading .badge, .outlook .muted")) == [
      "T1",
      "Off the road",
      "T2",
      "Makes the distance",
      "It arrives with 500 km to its next job.",
    ]

    tab.click("Swap T1")
    tab.click("T3 · Flat top")
    expect not tab.is_visible("Trailer off the road") and spares(tab).is_empty()
    tab.click("Change")
    tab.click("T1")
    tab.click("Save plan")
    expect tab.is_visible("T1 is off the road for “Air leak”.")
  })
}
