// People are told apart by their names, which only a manager can put right.
import calls { Seen }
import test_tabs { BrowserTab, css }
import server/scenarios { checkpoint, wait }
import ../../share/schedule { Schedule }
import ../account { signed_in }
import ../depot { add_trailer, hour, open_depot }
import ../jobs
import ../main { play }
import ../people { invited }
import ../workshop

with scenarios, test_tabs

test "a second Dee isn't invited, and gets no mail" {
  play(() => {
    (yard, since) = (open_depot(), checkpoint())
    tab = yard.manager.open_tab("/people")
    tab.click("Invite someone")
    tab.type("Their name", " dee ")
    tab.type("Their email", "other@example.com")
    tab.click("Invite")
    wait(1m)
    expect since.outgoing_calls("MAIL other@example.com").is_empty()
    expect tab.has_text(css("form"), "Someone else in People is already called Dee.")
    expect yard.manager.send(Server.people.list()).size == 5
  })
}

fn rename_by_form(tab: BrowserTab, account: Str, name: Str) {
  tab.click("Change {account}@example.com")
  tab.click("Rename")
  tab.type("Name", name)
  tab.click("Change name")
}

test "the manager corrects anyone's name from People, and past records show it" {
  play(() => {
    (manager, (mik, _), _) = (signed_in("manager"), invited("Mik", :mechanic), invited("Dan"))
    t1 = add_trailer(manager, "T1")
    manager.send(Server.jobs.add([t1], Schedule {
      title: "Brakes",
      every_km: 1_000,
      last_done: hour(-9),
    }))

    mik.send(Server.workshop.claim_job(Seen.of(mik.send(Server.jobs.of_trailer(t1))[0].card)))
    mik.send(
      Server.workshop.sign_off(Seen.of(mik.send(Server.jobs.of_trailer(t1))[0].card), none, "")
    )

    tab = manager.open_tab("/people")
    rename_by_form(tab, "mik", "Mick")
    tab.click("Workshop")
    expect tab.is_visible("Mick, 1 Mar 2027, 9:00 am")

    tab.click("People")
    rename_by_form(tab, "dan", "MICK")
    expect tab.has_text(css("form"), "Someone else in People is already called Mick.")
    tab.click("Cancel")
    rename_by_form(tab, "mik", "MICK")
    rename_by_form(tab, "manager", "Raelene")
    expect manager.send(Server.people.list()).map(it => it.name) == ["Raelene", "MICK", "Dan"]
  })
}
