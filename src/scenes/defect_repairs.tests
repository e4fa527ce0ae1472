import test_tabs { css }
import server/scenarios { wait }
import ../../share/defect { Severity }
import ../defects
import ../depot { open_depot }
import ../main { play }
import ./page { lane }

with scenarios, test_tabs

test "a mechanic repairs a defect once, whatever the network does, and then strikes that out" {
  play(() => {
    yard = open_depot()
    _ = yard.report(yard.t1, "Air leak", :unsafe)
    tab = yard.mick.open_tab("/trailers/{yard.t1}")
    for button in ["Claim", "Hand back", "Claim", "Sign off"] {
      tab.click("{button} Air leak on T1")
    }

    tab.type("What was done?", "Replaced hose")
    tab.set_network(each(:ok, :lost_request(1), :lost_reply(1), :repeat(5s)))
    tab.click("Sign it off")
    wait(45s)
    tab.set_network(:ok)
    expect tab.count(css(".defect")) == 0 and not tab.is_visible("Off the road")

    tab.click("Workshop")
    expect tab.texts(css(".list b, .list small"))
      == ["Repaired: Air leak", "Mick, 1 Mar 2027, 9:00 am", "Replaced hose"]
    tab.click("Strike out Air leak on T1")
    tab.click("Strike it out")
    expect tab.is_visible("Struck out by Mick") and yard.is_off_the_road(yard.t1)
  })
}

test "a mechanic is stopped and shown it, if a defect is raised as they're signing it off" {
  play(() => {
    yard = open_depot()
    id = yard.report(yard.t1, "Torn mudflap", :safe)
    yard.claim_defect(yard.t1, id)
    tab = yard.mick.open_tab(each("/workshop", "/trailers/{yard.t1}"[..]))
    tab.click("Sign off Torn mudflap on T1")
    tab.type("What was done?", "Trimmed it")
    yard.dan.send(Server.defects.raise(id))
    wait(5s)
    tab.click("Sign it off")
    expect tab.count(css("dialog .form-error")) == 1 and yard.is_off_the_road(yard.t1)
    expect tab.texts(css("dialog .defect-line")) == ["Unsafe Torn mudflap"]
    tab.click("Sign it off")
    expect not yard.is_off_the_road(yard.t1)
  })
}

test "only an unsafe defect is moved up by a plan, and the board needs no jobs to show it" {
  play(() => {
    yard = open_depot()
    _ = yard.plan(100, 30, 40, [yard.t1, yard.t2])
    _ = yard.plan(100, 10, 20, [yard.t1])
    severity = each(Severity.safe, Severity.unsafe)
    for (trailer_id, fault) in [
      (copy yard.t3, "A"),
      (copy yard.t2, "B"),
      (copy yard.t1, "C"),
      (copy yard.t2, "D"),
    ] {
      _ = yard.report(trailer_id, fault, severity)
    }

    tab = yard.mo.open_tab("/workshop")
    expect tab.texts(css(".lane h3"))
      == if severity is :safe { ["A", "B", "C", "D"] } else { ["C", "B", "D", "A"] }
    expect tab.texts(css(".need")).sorted() == [
      "Booked for Darwin on 1 Mar 2027, 7:00 pm",
      "Booked for Darwin on 2 Mar 2027, 3:00 pm",
      "Booked for Darwin on 2 Mar 2027, 3:00 pm",
    ]
  })
}

test "a defect's plan has its mark on the board" {
  play(() => {
    yard = open_depot()
    _ = yard.plan(100, -5, 5, [yard.t1])
    _ = yard.drive(100, -5, -1, [yard.t1])
    _ = yard.report(yard.t1, "Air leak", :unsafe)
    tab = yard.mo.open_tab("/workshop")
    expect lane(tab, "due") == ["T1, Air leak, Unsafe"] and tab.is_visible("May already be logged")
  })
}
