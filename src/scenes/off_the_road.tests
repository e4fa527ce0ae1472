import test_tabs { css }
import server/scenarios { wait }
import ../depot { Depot, open_depot }
import ../main { play }
import ../trailers

with scenarios, test_tabs

// T1 is off the road, and T2 has a defect that's safe to run.
fn leaky_depot() -> Depot {
  yard = open_depot()
  yard.set_job(yard.t1, "Brakes", 3_000)
  yard.set_job(yard.t2, "Brakes", 3_000)
  _ = yard.report(yard.t1, "Air leak", :unsafe)
  _ = yard.report(yard.t2, "Torn mudflap", :safe)
  yard
}

test "only an unsafe defect makes a trailer read as off the road, even once it's retired" {
  play(() => {
    yard = leaky_depot()
    tab = yard.dan.open_tab("/trailers")
    expect tab.texts(css("tbody .status")) == ["Off the road", "Up to date", "No jobs set"]
    tab.click("T1")
    expect tab.is_visible("Off the road") and tab.is_visible("Air leak")
    tab.visit("/trailers/{yard.t2}")
    expect not tab.is_visible("Off the road") and tab.is_visible("Torn mudflap")

    yard.manager.send(Server.trailers.set_retired(yard.t1, true))
    tab.visit("/trailers")
    expect tab.texts(css("tr:last-child .status")) == ["Retired", "Off the road"]
  })
}

test "it reads so wherever trailers are ticked" {
  play(() => {
    yard = leaky_depot()
    path = each("/trips/new", "/plans/new", "/trailers/{yard.t3}"[..])
    tab = yard.manager.open_tab(path)
    if path.starts_with("/trailers") {
      tab.click("Set a job")
      tab.click("Set the same job for other trailers")
    }

    expect tab.texts(css(".tick:has(.badge) b, .tick .badge")) == ["T1", "Off the road"]
    expect tab.attribute("T1", "aria-description") == "Off the road"
  })
}

test "a forecast rules it out for its unsafe defects, even if it's booked, and offers a safe one" {
  play(() => {
    yard = open_depot()
    if each(true, false) { _ = yard.plan(100, 20, 40, [yard.t1]) }
    _ = yard.report(yard.t1, "Air leak", :unsafe)
    _ = yard.report(yard.t1, "Dim lamp", :safe)
    _ = yard.report(yard.t1, "Bald tyre", :unsafe)
    _ = yard.report(yard.t2, "Torn mudflap", :safe)
    tab = yard.dee.open_tab("/plans/{yard.plan(1_500, 20, 40, [yard.t3])}")
    expect tab.texts(css(".spares a, .spares .defect-line")) == ["T2", "Safe to run Torn mudflap"]
    tab.click("Why not the others?")
    expect tab.texts(css(".ruled-out a, .ruled-out small"))
      == ["T1", "It's off the road for “Air leak” and “Bald tyre”."]

    tab.click("Swap T3")
    tab.click("T2 · Flat top")
    expect tab.texts(css(".outlook .defect-line")) == ["Safe to run Torn mudflap"]
    expect not tab.is_visible("Trailer off the road")
  })
}

test "a plan's form names the defect as soon as the trailer is ticked" {
  play(() => {
    yard = leaky_depot()
    tab = yard.dee.open_tab("/plans/{yard.plan(1_500, 20, 40, [yard.t2])}/edit")
    tab.click("T1")
    wait(1s)
    expect tab.texts(css(".outlook .heading .badge, .outlook p")) == [
      "Off the road",
      "Unsafe Air leak",
      "Makes the distance",
      "Safe to run Torn mudflap",
      "It arrives with 1,500 km to its next job.",
    ]
  })
}

test "a plan that already has it says so on Plans, on Trips and on its own screen" {
  play(() => {
    yard = open_depot()
    id = yard.plan(1_500, 20, 40, [yard.t1, yard.t2])
    tab = yard.dee.open_tab(each("/plans", "/trips", "/plans/{id}"[..]))
    _ = yard.report(yard.t2, "Torn mudflap", :safe)
    wait(5s)
    expect not tab.is_visible("Trailer off the road")
    _ = yard.report(yard.t1, "Air leak", :unsafe)
    wait(5s)
    expect tab.is_visible("Trailer off the road") and tab.texts(css(".road .flagged")) == ["T1"]
  })
}
