// Two people can have the same plan open, and what one does mustn't wipe out the other's change.
import calls { Edit }
import test_tabs { BrowserTab }
import server/scenarios { wait }
import ../../share/journey { Journey }
import ../depot { hour, open_depot, run }
import ../main { play }
import ../outlooks
import ../plans

with scenarios, test_tabs

type Action = change | swap | cancel | log

// Does all but the last press, and returns that button's label.
fn begin(tab: BrowserTab, action: Action) -> Text {
  match action {
    :change => {
      tab.click("Change")
      tab.type("To", "Katherine")
      "Save plan"
    }
    :swap => {
      tab.click("Swap T1")
      "T3 · Flat top"
    }
    :cancel => {
      tab.click("Cancel plan")
      "Cancel it"
    }
    :log => {
      tab.click("Log as driven")
      tab.type("Departure", "2027-03-01T01:00")
      tab.type("Arrival", "2027-03-01T08:00")
      "Log trip"
    }
  }
}

test "whatever is done to a plan is stopped if someone else has just changed it" {
  set_time_limit(3m)
  play(() => {
    yard = open_depot()
    planned = run(yard.dee_id, 1_000, -8, 1, [yard.t1])
    id = yard.dee.send(Server.plans.add(planned))
    tab = yard.dee.open_tab("/plans/{id}")
    button = begin(tab, each(Action.change, Action.swap, Action.cancel, Action.log))
    changed = each(
      Journey { ..planned, km: 1_400 },
      Journey { ..planned, trailer_ids: [yard.t1, yard.t2] },
      Journey { ..planned, departure: hour(100), arrival: hour(109) },
    )

    // The change comes either before the press, or while that's on its way.
    is_on_its_way = each(false, true)
    if is_on_its_way {
      tab.set_network(:late_request(2s))
      tab.click(button)
    }

    _ = yard.manager.send(Server.plans.update(id, Edit.of(planned, changed)))
    wait(5s)
    if not is_on_its_way { tab.click(button) }
    expect yard.distances() == [0, 0, 0]
    expect yard.dee.send(Server.outlooks.one(id)).shown.journey == changed
  })
}
