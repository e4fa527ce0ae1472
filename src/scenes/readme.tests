// The example in README.md, press by press. If one changes, change the other.
import test_tabs { BrowserTab, css, open_tab }
import server/scenarios
import ../account { sign_in_by_form }
import ../main { play }
import ./page { lane }

with scenarios, test_tabs

fn enter_journey(tab: BrowserTab, from: Str, to: Str, km: Str, day: Str) {
  tab.type("From", from)
  tab.type("To", to)
  tab.type("Distance in km", km)
  tab.type("Driver", "Manager")
  tab.type("Departure", "{day}T06:00")
  tab.type("Arrival", "{day}T22:00")
  tab.click("T1")
}

test "the example runs as shown" {
  play(() => {
    tab = open_tab("/")
    sign_in_by_form(tab, "manager", "a-password")
    for number in ["T1", "T2"] {
      tab.click("Trailers")
      tab.click("Add a trailer")
      tab.type("Fleet number", number)
      tab.click("Add trailer")
    }

    tab.click("Set a job")
    tab.type("Job", "Brakes")
    tab.type("Repeat every (km)", "1600")
    tab.type("Last done", "2027-02-22T09:00")
    tab.click("Set the same job for other trailers")
    tab.click("T1")
    tab.click("Set job")
    expect tab.is_visible("1,600 km to go")

    tab.click("Trips")
    tab.click("Log a trip")
    enter_journey(tab, "Alice Springs", "Darwin", "1500", "2027-02-28")
    tab.click("Log trip")
    tab.click("Trailers")
    expect tab.texts(css("tbody td")).chunks(6).map(row => row.join("|")) == [
      "T1|Flat top|Coming up|Brakes|100 km to go|1,500 km",
      "T2|Flat top|Up to date|Brakes|1,600 km to go|0 km",
    ]

    tab.click("Plans")
    tab.click("Plan a trip")
    enter_journey(tab, "Darwin", "Tennant Creek", "990", "2027-03-02")
    tab.click("Save plan")
    expect tab.texts(css(".falling-due li")) == ["Brakes falls due 100 km in"]
    expect tab.texts(css(".spares a, .spares small"))
      == ["T2", "It arrives with 610 km to its next job."]

    tab.click("Swap T1")
    tab.click("T2 · Flat top")
    expect tab.texts(css(".outlook .plate, .outlook .badge")) == ["T2", "Makes the distance"]

    tab.click("Workshop")
    expect lane(tab, "coming_up") == ["T1, Brakes, 100 km to go"]
    for button in ["Claim Brakes on T1", "Sign off Brakes on T1", "Sign it off"] {
      tab.click(button)
    }

    expect tab.count(css(".job")) == 0
    tab.click(css(".list a"))
    expect tab.is_visible("0 of 1,600 km") and tab.name_of(css(".odometer")) == "1,500 km in all"
  })
}
