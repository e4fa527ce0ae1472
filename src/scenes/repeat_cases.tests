// The cases that the owner gave for repeats, each from start to end.
import test_tabs { BrowserTab, css }
import server/scenarios { TestClient, kill, start, wait }
import ../../share/defect { Severity }
import ../defects
import ../depot { open_depot }
import ../main { play }
import ./workshop_screen { lane }

with scenarios, test_tabs

// An hour then passes, so that each report has a time of its own.
fn report(person: TestClient, trailer_id: Str, fault: Str, severity: Severity) -> Text {
  id = person.send(Server.defects.report(trailer_id, fault, severity))
  wait(1h)
  id
}

fn cards(tab: BrowserTab) -> List<Text> { tab.texts(css(".defect h3, .reported, .repeat")) }

test "one repair deals with both reports, and striking it out brings back one card" {
  play(() => {
    yard = open_depot()
    kept_id = report(yard.dee, yard.t1, "Air leak", :unsafe)
    yard.mark(yard.t1, report(yard.dan, yard.t1, "Losing air at the rear", :unsafe), kept_id)
    tab = yard.mick.open_tab("/trailers/{yard.t1}")
    card: List<Text> = [
      "Air leak",
      "Reported by Dee, 1 Mar 2027, 9:00 am",
      "Also reported by Dan, 1 Mar 2027, 10:00 am: “Losing air at the rear”",
    ]
    expect cards(tab) == card
    tab.click("Workshop")
    expect lane(tab, "due") == ["T1, Air leak, Unsafe"] and cards(tab) == card

    tab.click("Claim Air leak on T1")
    tab.click("Sign off Air leak on T1")
    expect tab.texts(css("dialog .defect-line span:last-child, dialog .reported, dialog .repeat"))
      == card
    tab.type("What was done?", "Replaced hose")
    tab.click("Sign it off")
    expect cards(tab).is_empty() and not yard.is_off_the_road(yard.t1)
    expect tab.texts(css(".list b")) == ["Repaired: Air leak"]

    tab.click("Strike out Air leak on T1")
    tab.click("Strike it out")
    expect lane(tab, "due") == ["T1, Air leak, Unsafe"] and cards(tab) == card
  })
}

test "repeats follow their kept defect, outlast a restart, and are dismissed with it" {
  play(() => {
    yard = open_depot()
    dees = report(yard.dee, yard.t1, "Torn mudflap", :safe)
    dans = report(yard.dan, yard.t1, "Mudflap hanging", :safe)
    mos = report(yard.mo, yard.t1, "Flap loose", :safe)
    yard.mark(yard.t1, dees, mos)
    yard.mark(yard.t1, mos, dans)
    plan_id = yard.plan(100, 24, 40, [yard.t2])
    if each(false, true) {
      kill()
      start([])
    }

    board = yard.mick.open_tab("/workshop")
    expect lane(board, "coming_up") == ["T1, Mudflap hanging, Safe to run"]
    expect cards(board) == [
      "Mudflap hanging",
      "Reported by Dan, 1 Mar 2027, 10:00 am",
      "Also reported by Dee, 1 Mar 2027, 9:00 am: “Torn mudflap”",
      "Also reported by Mo, 1 Mar 2027, 11:00 am: “Flap loose”",
    ]
    expect yard.dee.open_tab("/plans/{plan_id}")
        .texts(css(".spares a, .spares .defect-line, .repeat"))
      == ["T1", "Safe to run Mudflap hanging", "T3"]

    tab = yard.manager.open_tab("/trailers/{yard.t1}")
    tab.click("Dismiss: Mudflap hanging")
    tab.type("Reason", "Wrong trailer")
    tab.click("Dismiss it")
    expect tab.is_visible("This trailer has no open defects.") and cards(tab).is_empty()
  })
}
