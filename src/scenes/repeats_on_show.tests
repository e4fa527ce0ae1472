// A repeat may be the report that makes its defect unsafe, so whoever decides has to see it.
import random
import test_tabs { BrowserTab, css }
import server/scenarios { wait }
import ../../share/defect { Severity }
import ../depot { open_depot }
import ../main { play }
import ../repairs
import ./paper { Paper }
import ./steps { Model }

with scenarios, test_tabs

const brakes_line = "Also reported by Dan, 1 Mar 2027, 9:00 am: “Brakes failed” Unsafe"

fn in_form(tab: BrowserTab, button: Str) -> List<Text> {
  tab.click(button)
  lines = tab.texts(css("dialog .repeat"))
  tab.click("Cancel")
  lines
}

test "failed brakes that are marked as a rattle show, as unsafe, wherever the rattle is judged" {
  play(() => {
    yard = open_depot()
    plan_id = yard.plan(100, 24, 40, [yard.t1])
    rattle = yard.report(yard.t1, "Rattle", :safe)
    brakes = yard.report(yard.t1, "Brakes failed", :unsafe, by: yard.dan)
    for id in [brakes, yard.report(yard.t1, "Knocking", :safe)] { yard.mark(yard.t1, id, rattle) }
    lines: List<Text> = [brakes_line, "Also reported by Dee, 1 Mar 2027, 9:00 am: “Knocking”"]

    tab = yard.manager.open_tab("/trailers/{yard.t1}")
    expect in_form(tab, "Lower to safe: Rattle") == lines
    expect in_form(tab, "Dismiss: Rattle") == lines
    expect tab.texts(css(".repeat")) == lines
    board = yard.mick.open_tab("/workshop")
    expect board.texts(css(".repeat")) == lines
    board.click("Claim Rattle on T1")
    expect in_form(board, "Sign off Rattle on T1") == lines
    for address in ["/plans/{plan_id}", "/plans/{plan_id}/edit"] {
      expect yard.dee.open_tab(address).texts(css(".outlook .defect-line, .outlook .repeat"))
        == ["Unsafe Rattle", lines[0], lines[1]]
    }
  })
}

test "a repeat that's added while a reason is being typed is shown, and stops the first press" {
  play(() => {
    yard = open_depot()
    (button, accept, severity) =
      each(("Dismiss", "Dismiss it", Severity.safe), ("Lower to safe", "Lower it", Severity.unsafe))
    rattle = yard.report(yard.t1, "Rattle", severity)
    brakes = yard.report(yard.t1, "Brakes failed", :unsafe, by: yard.dan)
    tab = yard.manager.open_tab("/trailers/{yard.t1}")
    tab.click("{button}: Rattle")
    tab.type("Reason", "Only a loose chain")
    yard.mark(yard.t1, brakes, rattle)
    wait(5s)
    expect tab.texts(css("dialog .repeat")) == [brakes_line]
    expect tab.value("Reason") == "Only a loose chain"
    tab.click(accept)
    expect tab.count(css("dialog .form-error")) == 1 and yard.is_off_the_road(yard.t1)
  })
}

// The end of each of the defect's "Also reported by" lines, going by the paper.
fn endings(paper: Paper, id: Str) -> List<Text> {
  paper.repeat_ids(id).map(it => {
    repeat = paper.defect(it)
    "“{repeat.fault}”{if repeat.is_unsafe { " Unsafe" } else { "" }}"
  })
}

fn shown_endings(tab: BrowserTab, within: Str) -> List<Text> {
  tab.texts(css("{within} .repeat")).map(line => line.cut_text(": ").1 else line)
}

// Lowering, dismissing and signing off all ask for words, so this finds their forms by that.
test "whatever is marked, a forecast and each form that answers a defect have all of its repeats" {
  set_time_limit(3m)
  seed = each(0..3)
  play(() => {
    var model = Model(open_depot()), dice = random.new(seed)
    t1 = copy model.yard.t1
    plan = model.yard.dee.open_tab("/plans/{model.yard.plan(100, 24, 40, [t1])}")
    tab = model.yard.manager.open_tab("/trailers/{t1}")
    model.report(t1, false)
    for _ in 0..6 {
      model.report(t1, dice.below(2) == 0)
      var ids = model.paper.open_defect_ids(t1)
      dice.shuffle(edit ids)
      model.take_step(ids[0], if dice.below(2) == 0 { :raise } else { :lower })
      model.mark(ids[0], ids[1])
      wait(5s)
      expected = endings(model.paper, ids[1])
      expect shown_endings(plan, ".outlook") == expected

      var form_count = 0
      for is_claimed in [false, true] {
        for label in tab.texts(css(".defect button")) {
          if label is "Claim" | "Hand back" { continue }
          tab.click(css(".defect button", text: label))
          if tab.count(css("dialog textarea")) > 0 {
            expect shown_endings(tab, "dialog") == expected
            form_count += 1
          }

          tab.press("escape")
        }

        card = model.yard.defect_card(t1, ids[1])
        model.yard.manager.send(
          if is_claimed {
            Server.repairs.hand_back(card)
          } else {
            Server.repairs.claim_defect(card)
          }
        )
        wait(5s)
      }

      expect form_count == if model.paper.is_off_the_road(t1) { 4 } else { 2 }
    }
  })
}
