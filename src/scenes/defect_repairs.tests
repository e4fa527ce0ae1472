import test_tabs { css }
import server/scenarios { wait }
import ../defects
import ../depot { open_depot }
import ../main { play }

with scenarios, test_tabs

test "a mechanic repairs a defect once, whatever the network does, and then strikes that out" {
  play(() => {
    yard = open_depot()
    _ = yard.report(yard.t1, "Air leak", :unsafe)
    tab = yard.mick.open_tab("/trailers/{yard.t1}")
    for button in ["Claim", "Hand back", "Claim", "Sign off"] {
      tab.click("{button} Air leak on T1")
    }

    tab.type("What was done?", "Replaced hose")
    tab.set_network(each(:ok, :lost_request(1), :lost_reply(1), :repeat(5s)))
    tab.click("Sign it off")
    wait(45s)
    tab.set_network(:ok)
    expect tab.count(css(".defect")) == 0 and not tab.is_visible("Off the road")

    tab.click("Workshop")
    expect tab.texts(css(".list b, .list small"))
      == ["Repaired: Air leak", "Mick, 1 Mar 2027, 9:00 am", "Replaced hose"]
    tab.click("Strike out Air leak on T1")
    tab.click("Strike it out")
    expect tab.is_visible("Struck out by Mick") and yard.is_off_the_road(yard.t1)
  })
}

test "a mechanic is stopped and shown it, if a defect is raised as they're signing it off" {
  play(() => {
    yard = open_depot()
    id = yard.report(yard.t1, "Torn mudflap", :safe)
    yard.claim_defect(yard.t1, id)
    tab = yard.mick.open_tab("/trailers/{yard.t1}")
    tab.click("Sign off Torn mudflap on T1")
    tab.type("What was done?", "Trimmed it")
    yard.dan.send(Server.defects.raise(id))
    wait(5s)
    tab.click("Sign it off")
    expect tab.count(css("dialog .form-error")) == 1 and yard.is_off_the_road(yard.t1)
    expect tab.texts(css("dialog .defect-line")) == ["Unsafe Torn mudflap"]
    tab.click("Sign it off")
    expect not yard.is_off_the_road(yard.t1)
  })
}
