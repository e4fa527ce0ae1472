// A driver may raise a defect just as the workshop marks it as a repeat.
import tasks
import test_tabs { css }
import extra/data_table { Query }
import server/scenarios { kill, start, wait }
import ../defects
import ../depot { Depot, open_depot }
import ../history
import ../main { play }
import ../repeats
import ./page { messages }

with scenarios, test_tabs

fn raisings(yard: Depot) -> List<Text> {
  found = yard.mo.send(Server.history.of_trailer(yard.t1, Query { search: "raised" }))
  found.rows.filter_map(row => if row.event is :defect(it) {
    "{it.fault} by {it.name}"
  } else {
    none
  })
}

test "a raising that arrives for a repeat raises the defect that it's now under, once" {
  play(() => {
    yard = open_depot()
    ids = ["Hiss", "Air leak", "Losing air"].map(it => yard.report(yard.t1, it, :safe))
    tab = yard.dan.open_tab("/trailers/{yard.t1}")
    tab.click("Raise to unsafe: Hiss")

    // His answer is on its way, or else he's still reading the question when its card goes.
    has_answered = each(true, false)
    if has_answered {
      tab.set_network(:late_request(1s))
      tab.click("Yes, it's unsafe")
    }

    yard.mark(yard.t1, ids[0], ids[1])
    yard.mark(yard.t1, ids[1], ids[2])
    expect not yard.is_off_the_road(yard.t1)
    wait(5s)
    if not has_answered { tab.click("Yes, it's unsafe") }
    expect yard.is_off_the_road(yard.t1)
    expect tab.texts(css(".defect .badge, .defect button")) == ["Unsafe"]
      and messages(tab).is_empty()

    yard.dan.send(Server.defects.raise(ids[0]))
    if each(false, true) {
      kill()
      start([])
    }

    expect yard.is_off_the_road(yard.t1)
      and yard.faults(yard.t1) == ["Losing air + Hiss + Air leak"]
    expect yard.defects(yard.t1)[0].severity is :unsafe
    expect raisings(yard) == ["Losing air by Dan"]
  })
}

test "a repeat isn't raised once the defect that it's under has been repaired or dismissed" {
  play(() => {
    yard = open_depot()
    (hiss, leak) = (yard.report(yard.t1, "Hiss", :safe), yard.report(yard.t1, "Air leak", :safe))
    tab = yard.dan.open_tab("/trailers/{yard.t1}")
    tab.click("Raise to unsafe: Hiss")
    yard.mark(yard.t1, hiss, leak)
    if each(true, false) {
      yard.repair(yard.t1, leak, "Replaced hose")
    } else {
      yard.manager.send(Server.defects.dismiss(yard.defect_card(yard.t1, leak), "Wrong trailer"))
    }

    refusal = "That defect has been repaired or dismissed."
    expect yard.dan.send(Server.defects.raise(hiss)) fails e and e.message == refusal
    wait(5s)
    tab.click("Yes, it's unsafe")
    expect tab.texts(css("dialog .form-error")) == [refusal]
    expect yard.defects(yard.t1).is_empty() and not yard.is_off_the_road(yard.t1)
  })
}

test "of a raising and a marking at once, the raising always takes the trailer off the road" {
  play(() => {
    yard = open_depot()
    (hiss, leak) = (yard.report(yard.t1, "Hiss", :safe), yard.report(yard.t1, "Air leak", :safe))
    marking = Server.repeats.mark(yard.defect_card(yard.t1, hiss), yard.defect_card(yard.t1, leak))
    simulate(only: [], () => {
      replies = tasks.map_index(2, i => {
        if i == 0 {
          yard.mick.post_call(marking)
        } else {
          yard.dan.post_call(Server.defects.raise(hiss))
        }
      })

      expect replies[1].status() == 200 and yard.is_off_the_road(yard.t1)
      expect raisings(yard)
        == [if replies[0].status() == 200 { "Air leak by Dan" } else { "Hiss by Dan" }]
    })
  })
}
