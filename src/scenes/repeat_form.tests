import test_tabs { css }
import server/scenarios { wait }
import ../defects
import ../depot { open_depot }
import ../main { play }

with scenarios, test_tabs

test "the form offers the trailer's other open defects, and says which would be raised" {
  play(() => {
    yard = open_depot()
    _ = yard.report(yard.t1, "Hiss", :safe)
    _ = yard.report(yard.t1, "Air leak", :unsafe)
    yard.claim_defect(yard.t1, yard.report(yard.t1, "Bald tyre", :unsafe))
    _ = yard.report(yard.t2, "Cracked lens", :safe)
    tab = yard.manager.open_tab("/trailers/{yard.t1}")
    tab.click("Same as…: Hiss")
    expect tab.texts(css("dialog h3, dialog small, dialog .alert"))
      == ["Air leak", "Bald tyre", "Claimed by Mick"]
    tab.click("Cancel")
    tab.click("Same as…: Air leak")
    expect tab.texts(css("dialog h3, dialog .alert"))
      == ["Hiss", "Keeping this one raises it to unsafe.", "Bald tyre"]
    tab.click("Keep this one: Hiss")
    expect tab.count(css("dialog")) == 0
    expect tab.texts(css(".defect .heading > *")) == ["Hiss", "Unsafe", "Bald tyre", "Unsafe"]
  })
}

test "a mechanic is stopped and shown it, if either defect changes as they're picking" {
  play(() => {
    yard = open_depot()
    ids = List.filled_by(3, n => yard.report(yard.t1, "F{n}", :safe))
    tab = yard.mo.open_tab("/trailers/{yard.t1}")
    tab.click("Same as…: F0")
    changed = each(0..3)
    yard.dan.send(Server.defects.raise(ids[changed]))
    wait(5s)
    tab.click("Keep this one: F1")
    if changed < 2 {
      expect tab.count(css("dialog .form-error")) == 1 and yard.defects(yard.t1).size == 3
      expect tab.count(css("dialog .badge", text: "Unsafe")) == 1
      tab.click("Keep this one: F1")
    }

    expect yard.faults(yard.t1) == ["F1 + F0", "F2"]
  })
}

test "a mechanic is told, if the defect that they picked is closed before the marking arrives" {
  play(() => {
    yard = open_depot()
    (_, kept_id) = (yard.report(yard.t1, "A", :safe), yard.report(yard.t1, "B", :safe))
    tab = yard.mo.open_tab("/trailers/{yard.t1}")
    tab.click("Same as…: A")
    tab.set_network(:late_request(20s))
    tab.click("Keep this one: B")
    tab.set_network(:ok)
    yard.repair(yard.t1, kept_id, "Fixed")
    wait(25s)
    expect tab.screen().contains("That defect has been repaired or dismissed.")
    expect tab.is_visible("This trailer no longer has another open defect.")
    expect yard.faults(yard.t1) == ["A"]
  })
}
