import test_tabs { css }
import server/scenarios
import ../depot { Depot, open_depot }
import ../main { play }
import ../trailers

with scenarios, test_tabs

// T1 is off the road, and T2 has a defect that's safe to run.
fn leaky_depot() -> Depot {
  yard = open_depot()
  yard.set_job(yard.t1, "Brakes", 3_000)
  yard.set_job(yard.t2, "Brakes", 3_000)
  _ = yard.report(yard.t1, "Air leak", :unsafe)
  _ = yard.report(yard.t2, "Torn mudflap", :safe)
  yard
}

test "only an unsafe defect makes a trailer read as off the road, even once it's retired" {
  play(() => {
    yard = leaky_depot()
    tab = yard.dan.open_tab("/trailers")
    expect tab.texts(css("tbody .status")) == ["Off the road", "Up to date", "No jobs set"]
    tab.click("T1")
    expect tab.is_visible("Off the road") and tab.is_visible("Air leak")
    tab.visit("/trailers/{yard.t2}")
    expect not tab.is_visible("Off the road") and tab.is_visible("Torn mudflap")

    yard.manager.send(Server.trailers.set_retired(yard.t1, true))
    tab.visit("/trailers")
    expect tab.texts(css("tr:last-child .status")) == ["Retired", "Off the road"]
  })
}

test "it reads so wherever trailers are ticked" {
  play(() => {
    yard = leaky_depot()
    path = each("/trips/new", "/plans/new", "/trailers/{yard.t3}"[..])
    tab = yard.manager.open_tab(path)
    if path.starts_with("/trailers") {
      tab.click("Set a job")
      tab.click("Set the same job for other trailers")
    }

    expect tab.texts(css(".tick:has(.badge) b, .tick .badge")) == ["T1", "Off the road"]
    expect tab.attribute("T1", "aria-description") == "Off the road"
  })
}
