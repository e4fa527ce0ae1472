import test_tabs { css }
import server/scenarios { wait }
import ../depot { open_depot }
import ../main { play }
import ../trailers

with scenarios, test_tabs

test "a driver reports a defect once, whatever the network does" {
  play(() => {
    yard = open_depot()
    tab = yard.dee.open_tab("/trailers/{yard.t1}")
    expect tab.is_visible("This trailer has no open defects.")
    tab.click("Report a defect")
    tab.type("What's wrong?", "Air leak")
    tab.click("Unsafe")
    tab.set_network(each(:ok, :lost_request(1), :lost_reply(1), :repeat(5s)))
    tab.click("Report it")
    wait(45s)
    expect tab.texts(css(".defect h3, .defect .badge, .defect p"))
      == ["Air leak", "Unsafe", "Reported by Dee, 1 Mar 2027, 9:00 am"]
    expect yard.defects(yard.t1).size == 1 and tab.count(css("dialog")) == 0
  })
}

test "the form chooses nothing for them, and isn't sent until it's filled in" {
  play(() => {
    yard = open_depot()
    tab = yard.mick.open_tab("/trailers/{yard.t1}")
    tab.click("Report a defect")
    expect not tab.is_checked("Safe to run") and not tab.is_checked("Unsafe")
    (fault, chooses) = each((" ", true), ("x".repeat(201)[..], true), ("Air leak", false))
    tab.type("What's wrong?", fault)
    if chooses { tab.click("Safe to run") }
    tab.click("Report it")
    expect tab.count(css(".field-error")) == 1 and yard.defects(yard.t1).is_empty()
  })
}

test "a trip's screen takes a report on each trailer that isn't retired, and shows what's known" {
  play(() => {
    yard = open_depot()
    trip_id = yard.drive(400, -9, -1, [yard.t1, yard.t2, yard.t3])
    _ = yard.report(yard.t2, "Torn mudflap", :safe)
    yard.manager.send(Server.trailers.set_retired(yard.t3, true))
    tab = yard.dan.open_tab("/trips/{trip_id}")
    expect tab.texts(css("main button")) == ["Report a defect on T1", "Report a defect on T2"]
    tab.click("Report a defect on T1")
    expect not tab.is_visible("Already reported")
    tab.type("What's wrong?", "Air leak")
    tab.click("Unsafe")
    tab.click("Report it")

    tab.click("Report a defect on T2")
    expect tab.texts(css(".defect-line")) == ["Safe to run Torn mudflap"]
    expect tab.value("What's wrong?") == "" and not tab.is_checked("Unsafe")
    expect yard.defects(yard.t1).map(it => (it.fault, it.severity)) == [("Air leak", :unsafe)]
    tab.visit("/trailers/{yard.t3}")
    expect not tab.is_visible("Report a defect")
  })
}

test "what was typed about one trailer doesn't come back for another" {
  play(() => {
    yard = open_depot()
    tab = yard.dee.open_tab("/trips/{yard.drive(400, -9, -1, [yard.t1, yard.t2])}")
    tab.click("Report a defect on T1")
    tab.type("What's wrong?", "Torn mudflap")
    tab.click("Safe to run")
    wait(5s)
    tab.reload()
    tab.click("Report a defect on T2")
    expect tab.value("What's wrong?") == "" and not tab.is_checked("Safe to run")
  })
}

test "the manager dismisses a defect, which then leaves the trailer's screen" {
  play(() => {
    yard = open_depot()
    _ = yard.report(yard.t1, "Air leak", :unsafe)
    tab = yard.manager.open_tab("/trailers/{yard.t1}")
    tab.click("Dismiss: Air leak")
    tab.type("Reason", "Wrong trailer")
    tab.click("Dismiss it")
    expect tab.is_visible("This trailer has no open defects.")
      and not tab.is_visible("Off the road")
  })
}

test "a reason that was typed for one defect doesn't come back for another" {
  play(() => {
    yard = open_depot()
    for fault in ["Air leak", "Bald tyre"] { _ = yard.report(yard.t1, fault, :unsafe) }
    tab = yard.manager.open_tab("/trailers/{yard.t1}")
    tab.click("Dismiss: Air leak")
    tab.type("Reason", "Wrong trailer")
    wait(5s)
    tab.reload()
    tab.click("Dismiss: Bald tyre")
    expect tab.value("Reason") == ""
  })
}
