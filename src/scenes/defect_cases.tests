// The cases that the owner gave for defects, each from start to end.
import calls { Edit, Seen }
import test_tabs { BrowserTab, css }
import server/scenarios { kill, start, wait }
import ../../share/journey { Journey }
import ../defects
import ../depot { Depot, add_trailer, open_depot, run }
import ../main { play }
import ../people
import ../plans
import ../repairs
import ../trailers
import ./page { lane }

with scenarios, test_tabs

// T1 and T2 each have a 3,000 km Brakes job that stands at 1,000 km, and T3 has no jobs.
fn used_depot() -> Depot {
  yard = open_depot()
  yard.set_job(yard.t1, "Brakes", 3_000)
  yard.set_job(yard.t2, "Brakes", 3_000)
  _ = yard.drive(1_000, -50, -30, [yard.t1, yard.t2])
  yard
}

// What the list of trailers says of each.
fn conditions(yard: Depot) -> List<Text> {
  yard.mo.open_tab("/trailers").texts(css("tbody .status"))
}

fn spares(tab: BrowserTab) -> List<Text> { tab.texts(css(".spares a")) }

test "a spare that's reported unsafe can't be planned, even by the manager" {
  play(() => {
    yard = used_depot()
    planned = run(yard.dan_id, 1_500, 24, 40, [yard.t2])
    id = yard.dan.send(Server.plans.add(planned))
    tab = yard.dan.open_tab("/plans/{id}")
    expect spares(tab) == ["T1", "T3"] and tab.is_visible("It arrives with 500 km to its next job.")
    _ = yard.report(yard.t1, "Air leak", :unsafe)
    wait(5s)
    expect conditions(yard)[0] == "Off the road" and spares(tab) == ["T3"]
    tab.click("Why not the others?")
    expect tab.texts(css(".ruled-out small")) == ["It's off the road for “Air leak”."]

    refusal = "T1 is off the road for “Air leak”."
    for person in [copy yard.dan, copy yard.manager] {
      expect person.send(Server.plans.swap(id, Seen.of(planned), yard.t2, yard.t1)) fails e
        and e.message == "T1 is no longer a spare for this trip."
      longer = Journey { ..planned, trailer_ids: [yard.t2, yard.t1] }
      expect person.send(Server.plans.update(id, Edit.of(planned, longer))) fails e
        and e.message == refusal
      expect person.send(Server.plans.add(run(yard.dan_id, 100, 50, 60, [yard.t1]))) fails e
        and e.message == refusal
    }

    tab.click("Change")
    tab.click("T1")
    tab.click("Save plan")
    expect tab.is_visible(refusal) and yard.listed_plans().map(it => it.shown.journey) == [planned]
  })
}

test "a plan keeps a trailer that goes off the road, until it's swapped out for good" {
  play(() => {
    yard = used_depot()
    id = yard.dan.send(Server.plans.add(run(yard.dan_id, 2_500, 24, 40, [yard.t1, yard.t2])))
    _ = yard.report(yard.t1, "Air leak", :unsafe)
    tab = yard.dan.open_tab("/plans/{id}")
    expect tab.is_visible("Trailer off the road")
    expect tab.texts(css(".outlook .defect-line")) == ["Unsafe Air leak"]
    expect tab.texts(css(".falling-due li"))
      == ["Brakes falls due 2,000 km in", "Brakes falls due 2,000 km in"]

    tab.click("Change")
    tab.type("Departure", "2027-03-03T09:00")
    tab.type("Arrival", "2027-03-04T01:00")
    tab.type("Distance in km", "1500")
    tab.click("Save plan")
    expect tab.address() == "/plans/{id}"
    expect tab.texts(css(".outlook .plate, .outlook .heading .badge, .outlook .muted")) == [
      "T1",
      "Off the road",
      "T2",
      "Makes the distance",
      "It arrives with 500 km to its next job.",
    ]

    tab.click("Swap T1")
    tab.click("T3 · Flat top")
    expect not tab.is_visible("Trailer off the road") and spares(tab).is_empty()
    tab.click("Change")
    tab.click("T1")
    tab.click("Save plan")
    expect tab.is_visible("T1 is off the road for “Air leak”.")
  })
}

test "a trip is counted as usual, and a repair that's struck out takes the trailer off the road again" {
  play(() => {
    yard = used_depot()
    id = yard.report(yard.t1, "Air leak", :unsafe)
    _ = yard.drive(400, -6, -1, [yard.t1])
    expect yard.job(yard.t1, "Brakes").wear.run_km == 1_400
    claiming = Server.repairs.claim_defect(yard.defect_card(yard.t1, id))
    expect yard.dee.send(claiming) fails e and e.kind is :forbidden
    tab = yard.mick.open_tab("/workshop")
    tab.click("Claim Air leak on T1")
    for call in [claiming, Server.repairs.sign_off(yard.defect_card(yard.t1, id), "Done")] {
      expect yard.mo.send(call) fails e and e.message == "Mick has claimed that defect."
    }

    tab.click("Sign off Air leak on T1")
    tab.click("Sign it off")
    expect tab.count(css(".field-error")) == 1 and yard.is_off_the_road(yard.t1)
    tab.type("What was done?", "Replaced hose")
    tab.click("Sign it off")
    expect conditions(yard)[0] == "Up to date" and yard.job(yard.t1, "Brakes").wear.run_km == 1_400

    tab.visit("/trailers/{yard.t1}")
    tab.type("Search the history", "hose")
    wait(1s)
    expect tab.texts(css("tbody b, tbody small")) == ["Repaired: Air leak", "Replaced hose"]
    expect tab.texts(css("tbody td:last-child")) == ["1,400 km"]
    tab.click("Strike out Air leak on T1")
    tab.click("Strike it out")
    expect tab.is_visible("Replaced hose") and tab.is_visible("Struck out by Mick")
    expect tab.is_visible("Off the road")
    tab.click("Workshop")
    expect lane(tab, "due") == ["T1, Air leak, Unsafe"] and tab.is_visible("Claim Air leak on T1")
  })
}

test "a trailer is a spare once its last unsafe defect has gone, unless a safe one is claimed" {
  play(() => {
    yard = used_depot()
    id = yard.dan.send(Server.plans.add(run(yard.dan_id, 1_500, 24, 40, [yard.t2])))
    (leak, tyre) =
      (yard.report(yard.t1, "Air leak", :unsafe), yard.report(yard.t1, "Bald tyre", :unsafe))
    mudflap = yard.report(yard.t1, "Torn mudflap", :safe)
    yard.repair(yard.t1, leak, "Replaced hose")
    expect conditions(yard)[0] == "Off the road"
    yard.manager.send(Server.defects.dismiss(yard.defect_card(yard.t1, tyre), "Wrong trailer"))
    (plan, board) = (yard.dan.open_tab("/plans/{id}"), yard.mo.open_tab("/workshop"))
    expect plan.texts(css(".spares a, .spares .defect-line"))
      == ["T1", "Safe to run Torn mudflap", "T3"]

    yard.claim_defect(yard.t1, mudflap)
    wait(5s)
    expect spares(plan) == ["T3"] and lane(board, "claimed") == ["T1, Torn mudflap, Safe to run"]
    for call in [
      Server.trailers.set_retired(yard.t1, true),
      Server.defects.dismiss(yard.defect_card(yard.t1, mudflap), "It's fine"),
    ] {
      expect yard.manager.send(call) fails e and e.message.contains("Mick has claimed")
    }

    yard.manager.send(Server.people.set_disabled(yard.mick_id, true))
    wait(5s)
    expect spares(plan) == ["T1", "T3"] and lane(board, "claimed").is_empty()
    expect lane(board, "coming_up") == ["T1, Torn mudflap, Safe to run"]
  })
}

test "a defect that's raised during a dismissal stays, until the manager says why it's safe" {
  play(() => {
    yard = used_depot()
    _ = yard.report(yard.t2, "Cracked lens", :safe)
    wait(2h)
    (manager, dan) =
      (yard.manager.open_tab("/trailers/{yard.t2}"), yard.dan.open_tab("/trailers/{yard.t2}"))
    manager.click("Dismiss: Cracked lens")
    manager.type("Reason", "Only dirt")

    // The manager's page may or may not have heard of the raising.
    has_heard = each(true, false)
    if not has_heard {
      manager.set_network(:late_request(20s))
      manager.click("Dismiss it")
    }

    dan.click("Raise to unsafe: Cracked lens")
    dan.click("Yes, it's unsafe")
    wait(5s)
    if has_heard { manager.click("Dismiss it") }
    manager.set_network(:ok)
    wait(1m)
    expect manager.count(css("dialog .form-error")) == 1 and manager.value("Reason") == "Only dirt"
    expect manager.texts(css("dialog .defect-line")) == ["Unsafe Cracked lens"]
    expect conditions(yard)[1] == "Off the road"
    for tab in [copy dan, yard.mick.open_tab("/trailers/{yard.t2}")] {
      expect not tab.is_visible("Lower to safe") and not tab.is_visible("Dismiss")
    }

    manager.click("Cancel")
    manager.click("Lower to safe: Cracked lens")
    manager.type("Reason", " ")
    manager.click("Lower it")
    expect manager.is_visible("Give a reason, in up to 200 characters.")
    expect yard.is_off_the_road(yard.t2)
    manager.type("Reason", "Taped up")
    manager.click("Lower it")
    expect conditions(yard)[1] == "Up to date" and manager.count(css("dialog")) == 0
    expect manager.texts(css("tbody b, tbody small, td:nth-child(2), td:nth-child(3)"))[..10] == [
      "Lowered to safe: Cracked lens", "Taped up", "1 Mar 2027, 11:01 am", "Manager",
      "Raised to unsafe: Cracked lens", "1 Mar 2027, 11:00 am", "Dan",
      "Reported as safe to run: Cracked lens", "1 Mar 2027, 9:00 am", "Dee",
    ]
  })
}

test "unsafe defects head what's due, and safe ones follow what's coming up" {
  play(() => {
    yard = used_depot()
    (t4, t5) = (add_trailer(yard.manager, "T4"), add_trailer(yard.manager, "T5"))
    _ = yard.report(t4, "Torn mudflap", :safe)
    _ = yard.report(yard.t1, "Air leak", :unsafe)
    _ = yard.plan(500, 96, 106, [yard.t2])
    wait(24h)
    _ = yard.report(yard.t2, "Bald tyre", :unsafe)
    yard.set_job(yard.t3, "Grease", 1_400)
    yard.set_job(t5, "Tyres", 2_000)
    _ = yard.drive(1_900, -20, -10, [yard.t3, t5])
    tab = yard.mick.open_tab("/workshop")
    expect tab.texts(css(".lane h2")) == ["Due now 3", "Coming up 2", "In the workshop 0"]
    expect lane(tab, "due")
      == ["T2, Bald tyre, Unsafe", "T1, Air leak, Unsafe", "T3, Grease, 500 km over"]
    expect tab.texts(css(".lane-due .reported, .need")) == [
      "Reported by Dee, 2 Mar 2027, 9:00 am",
      "Booked for Darwin on 5 Mar 2027, 9:00 am",
      "Reported by Dee, 1 Mar 2027, 9:00 am",
    ]
    expect lane(tab, "coming_up") == ["T5, Tyres, 100 km to go", "T4, Torn mudflap, Safe to run"]
  })
}

test "a report is saved once, leaves the board with its trailer, and comes back with it" {
  play(() => {
    yard = used_depot()
    tab = yard.dee.open_tab("/trailers/{yard.t1}")
    tab.click("Report a defect")
    tab.type("What's wrong?", "Air leak")
    tab.click("Unsafe")
    tab.set_network(:lost_reply(1))
    tab.click("Report it")
    wait(45s)
    expect yard.defects(yard.t1).size == 1

    yard.manager.send(Server.trailers.set_retired(yard.t1, true))
    expect lane(yard.mick.open_tab("/workshop"), "due").is_empty()
    expect yard.report(yard.t1, "Bald tyre", :unsafe) fails e and e.message.contains("retired")
    kill()
    start([])
    yard.manager.send(Server.trailers.set_retired(yard.t1, false))
    expect conditions(yard)[0] == "Off the road"
    expect lane(yard.mick.open_tab("/workshop"), "due") == ["T1, Air leak, Unsafe"]
  })
}
