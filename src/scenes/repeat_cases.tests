// The cases that the owner gave for repeats, each from start to end.
import calls { Seen }
import tasks
import test_tabs { BrowserTab, css }
import server/scenarios { kill, start, wait }
import ../defects
import ../depot { open_depot }
import ../main { play }
import ../repairs
import ../repeats
import ./page { lane, messages }

with scenarios, test_tabs

fn cards(tab: BrowserTab) -> List<Text> { tab.texts(css(".defect h3, .reported, .repeat")) }

fn mark(tab: BrowserTab, fault: Str, kept_fault: Str) {
  tab.click("Same as…: {fault}")
  tab.click("Keep this one: {kept_fault}")
}

test "one repair deals with both reports, and striking it out brings back one card" {
  play(() => {
    yard = open_depot()
    _ = yard.report(yard.t1, "Air leak", :unsafe)
    wait(1h)
    _ = yard.report(yard.t1, "Losing air at the rear", :unsafe, by: yard.dan)
    wait(1h)
    tab = yard.mick.open_tab("/trailers/{yard.t1}")
    mark(tab, "Losing air at the rear", "Air leak")
    card: List<Text> = [
      "Air leak",
      "Reported by Dee, 1 Mar 2027, 9:00 am",
      "Also reported by Dan, 1 Mar 2027, 10:00 am: “Losing air at the rear” Unsafe",
    ]
    expect cards(tab) == card
    tab.click("Workshop")
    expect lane(tab, "due") == ["T1, Air leak, Unsafe"] and cards(tab) == card

    tab.click("Claim Air leak on T1")
    tab.click("Sign off Air leak on T1")
    expect tab.texts(css("dialog .defect-line span:last-child, dialog .reported, dialog .repeat"))
      == card
    tab.type("What was done?", "Replaced hose")
    tab.click("Sign it off")
    expect cards(tab).is_empty() and not yard.is_off_the_road(yard.t1)
    expect tab.texts(css(".list b")) == ["Repaired: Air leak"]

    tab.click("Strike out Air leak on T1")
    tab.click("Strike it out")
    expect lane(tab, "due") == ["T1, Air leak, Unsafe"] and cards(tab) == card
  })
}

test "repeats follow their kept defect, outlast a restart, and are dismissed with it" {
  play(() => {
    yard = open_depot()
    _ = yard.report(yard.t1, "Torn mudflap", :safe)
    wait(1h)
    _ = yard.report(yard.t1, "Mudflap hanging", :safe, by: yard.dan)
    wait(1h)
    _ = yard.report(yard.t1, "Flap loose", :safe, by: yard.mo)
    wait(1h)
    micks = yard.mick.open_tab("/trailers/{yard.t1}")
    mark(micks, "Torn mudflap", "Flap loose")
    mark(micks, "Flap loose", "Mudflap hanging")
    plan_id = yard.plan(100, 24, 40, [yard.t2])
    if each(false, true) {
      kill()
      start([])
    }

    board = yard.mick.open_tab("/workshop")
    expect lane(board, "coming_up") == ["T1, Mudflap hanging, Safe to run"]
    expect cards(board) == [
      "Mudflap hanging",
      "Reported by Dan, 1 Mar 2027, 10:00 am",
      "Also reported by Dee, 1 Mar 2027, 9:00 am: “Torn mudflap”",
      "Also reported by Mo, 1 Mar 2027, 11:00 am: “Flap loose”",
    ]
    expect yard.dee.open_tab("/plans/{plan_id}")
        .texts(css(".spares a, .spares .defect-line, .repeat"))
      == ["T1", "Safe to run Mudflap hanging", "T3"]

    tab = yard.manager.open_tab("/trailers/{yard.t1}")
    tab.click("Dismiss: Mudflap hanging")
    tab.type("Reason", "Wrong trailer")
    tab.click("Dismiss it")
    expect tab.is_visible("This trailer has no open defects.") and cards(tab).is_empty()
  })
}

test "a claimed defect can gain a repeat, and its mechanic has to look again" {
  play(() => {
    yard = open_depot()
    lens = yard.report(yard.t1, "Cracked lens", :safe)
    wait(1h)
    light = yard.report(yard.t1, "Broken light", :safe, by: yard.dan)
    wait(1h)
    yard.mo.send(Server.repairs.claim_defect(yard.defect_card(yard.t1, lens)))
    (mick, mo) = (yard.mick.open_tab("/trailers/{yard.t1}"), yard.mo.open_tab("/workshop"))
    expect not mick.is_visible("Same as…: Cracked lens")
    expect yard.mark(yard.t1, lens, light) fails e
      and e.message.contains("Mo has claimed “Cracked lens”")
    mo.click("Sign off Cracked lens on T1")
    mo.type("What was done?", "New lamp")

    // Mo's page may or may not have heard of the marking.
    has_heard = each(true, false)
    if not has_heard {
      mo.set_network(:late_request(20s))
      mo.click("Sign it off")
    }

    mark(mick, "Broken light", "Cracked lens")
    wait(5s)
    if has_heard { mo.click("Sign it off") }
    mo.set_network(:ok)
    wait(1m)
    expect mo.count(css("dialog .form-error")) == 1
    expect yard.defects(yard.t1).map(it => it.claimed?.name) == [some("Mo")]
    expect mo.texts(css("dialog .repeat"))
      == ["Also reported by Dan, 1 Mar 2027, 10:00 am: “Broken light”"]
    mo.click("Sign it off")
    expect yard.defects(yard.t1).is_empty()
  })
}

test "a driver marks nothing, and a repeat is only of another open defect of its trailer" {
  play(() => {
    yard = open_depot()
    ids = List.filled_by(3, n => yard.report(yard.t1, "F{n}", :safe))
    cards_of_t1 = ids.map(id => yard.defect_card(yard.t1, id))
    (first, second, repaired) = (cards_of_t1[0], cards_of_t1[1], cards_of_t1[2])
    yard.repair(yard.t1, ids[2], "Fixed")
    elsewhere = yard.defect_card(yard.t2, yard.report(yard.t2, "F3", :safe))
    before = yard.defects(yard.t1) + yard.defects(yard.t2)
    for (person, trailer_id, offers) in [
      (copy yard.dee, copy yard.t1, 0),
      (copy yard.mick, copy yard.t1, 2),
      (copy yard.manager, copy yard.t1, 2),
      (copy yard.mick, copy yard.t2, 0),
    ] {
      tab = person.open_tab("/trailers/{trailer_id}")
      expect tab.count(css("button", text: "Same as…")) == offers
    }

    expect yard.dee.send(Server.repeats.mark(first, second)) fails e and e.kind is :forbidden
    for (call, why) in [
      (Server.repeats.mark(first, first), "itself"),
      (Server.repeats.mark(first, elsewhere), "different trailers"),
      (Server.repeats.mark(first, repaired), "has been repaired"),
      (Server.repeats.mark(repaired, first), "has been repaired"),
    ] {
      expect yard.mick.send(call) fails e and e.message.contains(why)
    }

    expect yard.defects(yard.t1) + yard.defects(yard.t2) == before
  })
}

test "of two defects that are each marked as the other at once, one is kept" {
  play(() => {
    yard = open_depot()
    seen = ["A", "B"].map(it => yard.defect_card(yard.t1, yard.report(yard.t1, it, :safe)))
    crew = [copy yard.mick, copy yard.mo]
    simulate(only: [], () => {
      replies =
        tasks.map_index(2, i => crew[i].post_call(Server.repeats.mark(seen[i], seen[1 - i])))
      expect replies.count(reply => reply.status() == 200) == 1
      winner = if replies[0].status() == 200 { 0 } else { 1 }
      expect yard.faults(yard.t1) == [["B + A", "A + B"][winner]]
      (repeat, kept) = (seen[winner], Seen.of(yard.defects(yard.t1)[0].card))
      for call in [
        Server.repairs.claim_defect(repeat),
        Server.defects.dismiss(repeat, "Wrong trailer"),
        Server.repeats.mark(repeat, kept),
      ] {
        expect yard.manager.send(call) fails e and e.message.contains("marked as a repeat")
      }
    })
  })
}

test "a marking whose reply is lost is in the history once, and is found by either wording" {
  play(() => {
    yard = open_depot()
    _ = yard.report(yard.t1, "Torn mudflap", :safe)
    wait(1h)
    _ = yard.report(yard.t1, "Flap loose", :safe, by: yard.dan)
    wait(1h)
    tab = yard.mick.open_tab("/trailers/{yard.t1}")
    tab.click("Same as…: Flap loose")
    tab.set_network(:lost_reply(1))
    tab.click("Keep this one: Torn mudflap")
    wait(45s)
    expect messages(tab).is_empty()
    marking: List<Text> = [
      "Marked as a repeat: Flap loose",
      "Same as “Torn mudflap”",
      "1 Mar 2027, 11:00 am",
      "Mick",
    ]
    dans: List<Text> = ["Reported as safe to run: Flap loose", "1 Mar 2027, 10:00 am", "Dan"]
    dees: List<Text> = ["Reported as safe to run: Torn mudflap", "1 Mar 2027, 9:00 am", "Dee"]
    for (search, found) in [
      ("", marking + dans + dees),
      ("loose", marking + dans),
      ("torn", marking + dees),
      ("repeat mick", copy marking),
    ] {
      tab.type("Search the history", search)
      wait(1s)
      expect tab.texts(css("tbody b, tbody small, td:nth-child(2), td:nth-child(3)")) == found
    }
  })
}
