// Marking one defect as a repeat of another, and what becomes of both.
import calls { Seen }
import random
import tasks
import test_tabs { BrowserTab, css }
import extra/data_table { Query }
import server/scenarios { kill, start, wait }
import ../../share/defect { Severity }
import ../defects
import ../depot { Depot, open_depot }
import ../history
import ../main { play }
import ../repairs
import ../repeats
import ./page { lane, messages }
import ./paper { Paper }
import ./steps { Model }

with scenarios, test_tabs

fn mark(tab: BrowserTab, fault: Str, kept_fault: Str) {
  tab.click("Same as…: {fault}")
  tab.click("Keep this one: {kept_fault}")
}

// ## Marking

test "the form offers the trailer's other open defects, and says which would be raised" {
  play(() => {
    yard = open_depot()
    _ = yard.report(yard.t1, "Hiss", :safe)
    _ = yard.report(yard.t1, "Air leak", :unsafe)
    yard.claim_defect(yard.t1, yard.report(yard.t1, "Bald tyre", :unsafe))
    _ = yard.report(yard.t2, "Cracked lens", :safe)
    tab = yard.manager.open_tab("/trailers/{yard.t1}")
    tab.click("Same as…: Hiss")
    expect tab.texts(css("dialog h3, dialog small, dialog .alert"))
      == ["Air leak", "Bald tyre", "Claimed by Mick"]
    tab.click("Cancel")
    tab.click("Same as…: Air leak")
    expect tab.texts(css("dialog h3, dialog .alert"))
      == ["Hiss", "Keeping this one raises it to unsafe.", "Bald tyre"]
    tab.click("Keep this one: Hiss")
    expect messages(tab) == ["“Air leak” is marked as a repeat."]
    expect tab.texts(css(".defect .heading > *")) == ["Hiss", "Unsafe", "Bald tyre", "Unsafe"]
  })
}

test "a mechanic is stopped and shown it, if either defect changes as they're picking" {
  play(() => {
    yard = open_depot()
    ids = List.filled_by(3, n => yard.report(yard.t1, "F{n}", :safe))
    tab = yard.mo.open_tab("/trailers/{yard.t1}")
    tab.click("Same as…: F0")
    changed = each(0..3)
    yard.dan.send(Server.defects.raise(ids[changed]))
    wait(5s)
    tab.click("Keep this one: F1")
    if changed < 2 {
      expect tab.count(css("dialog .form-error")) == 1 and yard.defects(yard.t1).size == 3
      expect tab.count(css("dialog .badge", text: "Unsafe")) == 1
      tab.click("Keep this one: F1")
    }

    expect yard.faults(yard.t1) == ["F1 + F0", "F2"]
  })
}

test "a mechanic is told, if the defect that they picked is closed before the marking arrives" {
  play(() => {
    yard = open_depot()
    (_, kept_id) = (yard.report(yard.t1, "A", :safe), yard.report(yard.t1, "B", :safe))
    tab = yard.mo.open_tab("/trailers/{yard.t1}")
    tab.click("Same as…: A")
    tab.set_network(:late_request(20s))
    tab.click("Keep this one: B")
    tab.set_network(:ok)
    yard.repair(yard.t1, kept_id, "Fixed")
    wait(25s)
    expect tab.screen().contains("That defect has been repaired or dismissed.")
    expect tab.is_visible("This trailer no longer has another open defect.")
    expect yard.faults(yard.t1) == ["A"]
  })
}

test "a driver marks nothing, and a repeat is only of another open defect of its trailer" {
  play(() => {
    yard = open_depot()
    ids = List.filled_by(3, n => yard.report(yard.t1, "F{n}", :safe))
    cards_of_t1 = ids.map(id => yard.defect_card(yard.t1, id))
    (first, second, repaired) = (cards_of_t1[0], cards_of_t1[1], cards_of_t1[2])
    yard.repair(yard.t1, ids[2], "Fixed")
    elsewhere = yard.defect_card(yard.t2, yard.report(yard.t2, "F3", :safe))
    before = yard.defects(yard.t1) + yard.defects(yard.t2)
    for (person, trailer_id, offers) in [
      (copy yard.dee, copy yard.t1, 0),
      (copy yard.mick, copy yard.t1, 2),
      (copy yard.manager, copy yard.t1, 2),
      (copy yard.mick, copy yard.t2, 0),
    ] {
      tab = person.open_tab("/trailers/{trailer_id}")
      expect tab.count(css("button", text: "Same as…")) == offers
    }

    expect yard.dee.send(Server.repeats.mark(first, second)) fails e and e.kind is :forbidden
    for (call, why) in [
      (Server.repeats.mark(first, first), "itself"),
      (Server.repeats.mark(first, elsewhere), "different trailers"),
      (Server.repeats.mark(first, repaired), "has been repaired"),
      (Server.repeats.mark(repaired, first), "has been repaired"),
    ] {
      expect yard.mick.send(call) fails e and e.message.contains(why)
    }

    expect yard.defects(yard.t1) + yard.defects(yard.t2) == before
  })
}

test "of two defects that are each marked as the other at once, one is kept" {
  play(() => {
    yard = open_depot()
    seen = ["A", "B"].map(it => yard.defect_card(yard.t1, yard.report(yard.t1, it, :safe)))
    crew = [copy yard.mick, copy yard.mo]
    simulate(only: [], () => {
      replies =
        tasks.map_index(2, i => crew[i].post_call(Server.repeats.mark(seen[i], seen[1 - i])))
      expect replies.count(reply => reply.status() == 200) == 1
      winner = if replies[0].status() == 200 { 0 } else { 1 }
      expect yard.faults(yard.t1) == [["B + A", "A + B"][winner]]
      (repeat, kept) = (seen[winner], Seen.of(yard.defects(yard.t1)[0].card))
      for call in [
        Server.repairs.claim_defect(repeat),
        Server.defects.dismiss(repeat, "Wrong trailer"),
        Server.repeats.mark(repeat, kept),
      ] {
        expect yard.manager.send(call) fails e and e.message.contains("marked as a repeat")
      }
    })
  })
}

test "a marking whose reply is lost is in the history once, and is found by either wording" {
  play(() => {
    yard = open_depot()
    _ = yard.report(yard.t1, "Torn mudflap", :safe)
    wait(1h)
    _ = yard.report(yard.t1, "Flap loose", :safe, by: yard.dan)
    wait(1h)
    tab = yard.mick.open_tab("/trailers/{yard.t1}")
    tab.click("Same as…: Flap loose")
    tab.set_network(:lost_reply(1))
    tab.click("Keep this one: Torn mudflap")
    wait(45s)
    expect messages(tab).is_empty()
    marking: List<Text> = [
      "Marked as a repeat: Flap loose",
      "Same as “Torn mudflap”",
      "1 Mar 2027, 11:00 am",
      "Mick",
    ]
    dans: List<Text> = ["Reported as safe to run: Flap loose", "1 Mar 2027, 10:00 am", "Dan"]
    dees: List<Text> = ["Reported as safe to run: Torn mudflap", "1 Mar 2027, 9:00 am", "Dee"]
    for (search, found) in [
      ("", marking + dans + dees),
      ("loose", marking + dans),
      ("torn", marking + dees),
      ("repeat mick", copy marking),
    ] {
      tab.type("Search the history", search)
      wait(1s)
      expect tab.texts(css("tbody b, tbody small, td:nth-child(2), td:nth-child(3)")) == found
    }
  })
}

// ## Answering a defect that has repeats

fn cards(tab: BrowserTab) -> List<Text> { tab.texts(css(".defect h3, .reported, .repeat")) }

test "one repair deals with both reports, and striking it out brings back one card" {
  play(() => {
    yard = open_depot()
    _ = yard.report(yard.t1, "Air leak", :unsafe)
    wait(1h)
    _ = yard.report(yard.t1, "Losing air at the rear", :unsafe, by: yard.dan)
    wait(1h)
    tab = yard.mick.open_tab("/trailers/{yard.t1}")
    mark(tab, "Losing air at the rear", "Air leak")
    card: List<Text> = [
      "Air leak",
      "Reported by Dee, 1 Mar 2027, 9:00 am",
      "Also reported by Dan, 1 Mar 2027, 10:00 am: “Losing air at the rear” Unsafe",
    ]
    expect cards(tab) == card
    tab.click("Workshop")
    expect lane(tab, "due") == ["T1, Air leak, Unsafe"] and cards(tab) == card

    tab.click("Claim Air leak on T1")
    tab.click("Sign off Air leak on T1")
    expect tab.texts(css("dialog .defect-line span:last-child, dialog .reported, dialog .repeat"))
      == card
    tab.type("What was done?", "Replaced hose")
    tab.click("Sign it off")
    expect cards(tab).is_empty() and not yard.is_off_the_road(yard.t1)
    expect tab.texts(css(".list b")) == ["Repaired: Air leak"]

    tab.click("Strike out Air leak on T1")
    tab.click("Strike it out")
    expect lane(tab, "due") == ["T1, Air leak, Unsafe"] and cards(tab) == card
  })
}

test "repeats follow their kept defect, outlast a restart, and are dismissed with it" {
  play(() => {
    yard = open_depot()
    _ = yard.report(yard.t1, "Torn mudflap", :safe)
    wait(1h)
    _ = yard.report(yard.t1, "Mudflap hanging", :safe, by: yard.dan)
    wait(1h)
    _ = yard.report(yard.t1, "Flap loose", :safe, by: yard.mo)
    wait(1h)
    micks = yard.mick.open_tab("/trailers/{yard.t1}")
    mark(micks, "Torn mudflap", "Flap loose")
    mark(micks, "Flap loose", "Mudflap hanging")
    plan_id = yard.plan(100, 24, 40, [yard.t2])
    if each(false, true) {
      kill()
      start([])
    }

    board = yard.mick.open_tab("/workshop")
    expect lane(board, "coming_up") == ["T1, Mudflap hanging, Safe to run"]
    expect cards(board) == [
      "Mudflap hanging",
      "Reported by Dan, 1 Mar 2027, 10:00 am",
      "Also reported by Dee, 1 Mar 2027, 9:00 am: “Torn mudflap”",
      "Also reported by Mo, 1 Mar 2027, 11:00 am: “Flap loose”",
    ]
    expect yard.dee.open_tab("/plans/{plan_id}")
        .texts(css(".spares a, .spares .defect-line, .repeat"))
      == ["T1", "Safe to run Mudflap hanging", "T3"]

    tab = yard.manager.open_tab("/trailers/{yard.t1}")
    tab.click("Dismiss: Mudflap hanging")
    tab.type("Reason", "Wrong trailer")
    tab.click("Dismiss it")
    expect tab.is_visible("This trailer has no open defects.") and cards(tab).is_empty()
  })
}

test "a claimed defect can gain a repeat, and its mechanic has to look again" {
  play(() => {
    yard = open_depot()
    lens = yard.report(yard.t1, "Cracked lens", :safe)
    wait(1h)
    light = yard.report(yard.t1, "Broken light", :safe, by: yard.dan)
    wait(1h)
    yard.mo.send(Server.repairs.claim_defect(yard.defect_card(yard.t1, lens)))
    (mick, mo) = (yard.mick.open_tab("/trailers/{yard.t1}"), yard.mo.open_tab("/workshop"))
    expect not mick.is_visible("Same as…: Cracked lens")
    expect yard.mark(yard.t1, lens, light) fails e
      and e.message.contains("Mo has claimed “Cracked lens”")
    mo.click("Sign off Cracked lens on T1")
    mo.type("What was done?", "New lamp")

    // Mo's page may or may not have heard of the marking.
    has_heard = each(true, false)
    if not has_heard {
      mo.set_network(:late_request(20s))
      mo.click("Sign it off")
    }

    mark(mick, "Broken light", "Cracked lens")
    wait(5s)
    if has_heard { mo.click("Sign it off") }
    mo.set_network(:ok)
    wait(1m)
    expect mo.count(css("dialog .form-error")) == 1
    expect yard.defects(yard.t1).map(it => it.claimed?.name) == [some("Mo")]
    expect mo.texts(css("dialog .repeat"))
      == ["Also reported by Dan, 1 Mar 2027, 10:00 am: “Broken light”"]
    mo.click("Sign it off")
    expect yard.defects(yard.t1).is_empty()
  })
}

// ## Where repeats are shown
// A repeat may be the report that makes its defect unsafe, so whoever decides has to see it.

const brakes_line = "Also reported by Dan, 1 Mar 2027, 9:00 am: “Brakes failed” Unsafe"

fn in_form(tab: BrowserTab, button: Str) -> List<Text> {
  tab.click(button)
  lines = tab.texts(css("dialog .repeat"))
  tab.click("Cancel")
  lines
}

test "failed brakes that are marked as a rattle show, as unsafe, wherever the rattle is judged" {
  play(() => {
    yard = open_depot()
    plan_id = yard.plan(100, 24, 40, [yard.t1])
    rattle = yard.report(yard.t1, "Rattle", :safe)
    brakes = yard.report(yard.t1, "Brakes failed", :unsafe, by: yard.dan)
    for id in [brakes, yard.report(yard.t1, "Knocking", :safe)] { yard.mark(yard.t1, id, rattle) }
    lines: List<Text> = [brakes_line, "Also reported by Dee, 1 Mar 2027, 9:00 am: “Knocking”"]

    tab = yard.manager.open_tab("/trailers/{yard.t1}")
    expect in_form(tab, "Lower to safe: Rattle") == lines
    expect in_form(tab, "Dismiss: Rattle") == lines
    expect tab.texts(css(".repeat")) == lines
    board = yard.mick.open_tab("/workshop")
    expect board.texts(css(".repeat")) == lines
    board.click("Claim Rattle on T1")
    expect in_form(board, "Sign off Rattle on T1") == lines
    for address in ["/plans/{plan_id}", "/plans/{plan_id}/edit"] {
      expect yard.dee.open_tab(address).texts(css(".outlook .defect-line, .outlook .repeat"))
        == ["Unsafe Rattle", lines[0], lines[1]]
    }
  })
}

test "a repeat that's added while a reason is being typed is shown, and stops the first press" {
  play(() => {
    yard = open_depot()
    (button, accept, severity) =
      each(("Dismiss", "Dismiss it", Severity.safe), ("Lower to safe", "Lower it", Severity.unsafe))
    rattle = yard.report(yard.t1, "Rattle", severity)
    brakes = yard.report(yard.t1, "Brakes failed", :unsafe, by: yard.dan)
    tab = yard.manager.open_tab("/trailers/{yard.t1}")
    tab.click("{button}: Rattle")
    tab.type("Reason", "Only a loose chain")
    yard.mark(yard.t1, brakes, rattle)
    wait(5s)
    expect tab.texts(css("dialog .repeat")) == [brakes_line]
    expect tab.value("Reason") == "Only a loose chain"
    tab.click(accept)
    expect tab.count(css("dialog .form-error")) == 1 and yard.is_off_the_road(yard.t1)
  })
}

// The end of each of the defect's "Also reported by" lines, going by the paper.
fn endings(paper: Paper, id: Str) -> List<Text> {
  paper.repeat_ids(id).map(it => {
    repeat = paper.defect(it)
    "“{repeat.fault}”{if repeat.is_unsafe { " Unsafe" } else { "" }}"
  })
}

fn shown_endings(tab: BrowserTab, within: Str) -> List<Text> {
  tab.texts(css("{within} .repeat")).map(line => line.cut_text(": ").1 else line)
}

// Lowering, dismissing and signing off all ask for words, so this finds their forms by that.
test "whatever is marked, a forecast and each form that answers a defect have all of its repeats" {
  set_time_limit(3m)
  seed = each(0..3)
  play(() => {
    var model = Model(open_depot()), dice = random.new(seed)
    t1 = copy model.yard.t1
    plan = model.yard.dee.open_tab("/plans/{model.yard.plan(100, 24, 40, [t1])}")
    tab = model.yard.manager.open_tab("/trailers/{t1}")
    model.report(t1, false)
    for _ in 0..6 {
      model.report(t1, dice.below(2) == 0)
      var ids = model.paper.open_defect_ids(t1)
      dice.shuffle(edit ids)
      model.take_step(ids[0], if dice.below(2) == 0 { :raise } else { :lower })
      model.mark(ids[0], ids[1])
      wait(5s)
      expected = endings(model.paper, ids[1])
      expect shown_endings(plan, ".outlook") == expected

      var form_count = 0
      for is_claimed in [false, true] {
        for label in tab.texts(css(".defect button")) {
          if label is "Claim" | "Hand back" { continue }
          tab.click(css(".defect button", text: label))
          if tab.count(css("dialog textarea")) > 0 {
            expect shown_endings(tab, "dialog") == expected
            form_count += 1
          }

          tab.press("escape")
        }

        card = model.yard.defect_card(t1, ids[1])
        model.yard.manager.send(
          if is_claimed {
            Server.repairs.hand_back(card)
          } else {
            Server.repairs.claim_defect(card)
          }
        )
        wait(5s)
      }

      expect form_count == if model.paper.is_off_the_road(t1) { 4 } else { 2 }
    }
  })
}

// ## Raising a defect just as it becomes a repeat

fn raisings(yard: Depot) -> List<Text> {
  found = yard.mo.send(Server.history.of_trailer(yard.t1, Query { search: "raised" }))
  found.rows.filter_map(row => if row.event is :defect(it) {
    "{it.fault} by {it.name}"
  } else {
    none
  })
}

test "a raising that arrives for a repeat raises the defect that it's now under, once" {
  play(() => {
    yard = open_depot()
    ids = ["Hiss", "Air leak", "Losing air"].map(it => yard.report(yard.t1, it, :safe))
    tab = yard.dan.open_tab("/trailers/{yard.t1}")
    tab.click("Raise to unsafe: Hiss")

    // His answer is on its way, or else he's still reading the question when its card goes.
    has_answered = each(true, false)
    if has_answered {
      tab.set_network(:late_request(1s))
      tab.click("Yes, it's unsafe")
    }

    yard.mark(yard.t1, ids[0], ids[1])
    yard.mark(yard.t1, ids[1], ids[2])
    expect not yard.is_off_the_road(yard.t1)
    wait(5s)
    if not has_answered { tab.click("Yes, it's unsafe") }
    expect yard.is_off_the_road(yard.t1)
    expect tab.texts(css(".defect .badge, .defect button")) == ["Unsafe"]
      and messages(tab).is_empty()

    yard.dan.send(Server.defects.raise(ids[0]))
    if each(false, true) {
      kill()
      start([])
    }

    expect yard.is_off_the_road(yard.t1)
      and yard.faults(yard.t1) == ["Losing air + Hiss + Air leak"]
    expect yard.defects(yard.t1)[0].severity is :unsafe
    expect raisings(yard) == ["Losing air by Dan"]
  })
}

test "a repeat isn't raised once the defect that it's under has been repaired or dismissed" {
  play(() => {
    yard = open_depot()
    (hiss, leak) = (yard.report(yard.t1, "Hiss", :safe), yard.report(yard.t1, "Air leak", :safe))
    tab = yard.dan.open_tab("/trailers/{yard.t1}")
    tab.click("Raise to unsafe: Hiss")
    yard.mark(yard.t1, hiss, leak)
    if each(true, false) {
      yard.repair(yard.t1, leak, "Replaced hose")
    } else {
      yard.manager.send(Server.defects.dismiss(yard.defect_card(yard.t1, leak), "Wrong trailer"))
    }

    refusal = "That defect has been repaired or dismissed."
    expect yard.dan.send(Server.defects.raise(hiss)) fails e and e.message == refusal
    wait(5s)
    tab.click("Yes, it's unsafe")
    expect tab.texts(css("dialog .form-error")) == [refusal]
    expect yard.defects(yard.t1).is_empty() and not yard.is_off_the_road(yard.t1)
  })
}

test "of a raising and a marking at once, the raising always takes the trailer off the road" {
  play(() => {
    yard = open_depot()
    (hiss, leak) = (yard.report(yard.t1, "Hiss", :safe), yard.report(yard.t1, "Air leak", :safe))
    marking = Server.repeats.mark(yard.defect_card(yard.t1, hiss), yard.defect_card(yard.t1, leak))
    simulate(only: [], () => {
      replies = tasks.map_index(2, i => {
        if i == 0 {
          yard.mick.post_call(marking)
        } else {
          yard.dan.post_call(Server.defects.raise(hiss))
        }
      })

      expect replies[1].status() == 200 and yard.is_off_the_road(yard.t1)
      expect raisings(yard)
        == [if replies[0].status() == 200 { "Air leak by Dan" } else { "Hiss by Dan" }]
    })
  })
}
