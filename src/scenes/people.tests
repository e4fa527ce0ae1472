// Naming people, and what's left behind by those who go.
import calls { Edit, Seen }
import tasks
import test_tabs { BrowserTab, css }
import server/scenarios { checkpoint, start, wait }
import ../../share/schedule { Schedule }
import ../account { mailed_code, signed_in }
import ../depot { add_trailer, hour, open_depot, run }
import ../jobs
import ../main { play }
import ../people { invited }
import ../plans
import ../trips
import ../workshop

with scenarios, test_tabs

// ## Names
// People are told apart by their names, which only a manager can put right.

test "a second Dee isn't invited, and gets no mail" {
  play(() => {
    (yard, since) = (open_depot(), checkpoint())
    tab = yard.manager.open_tab("/people")
    tab.click("Invite someone")
    tab.type("Their name", " dee ")
    tab.type("Their email", "other@example.com")
    tab.click("Invite")
    wait(1m)
    expect since.outgoing_calls("MAIL other@example.com").is_empty()
    expect tab.has_text(css("form"), "Someone else in People is already called Dee.")
    expect yard.manager.send(Server.people.list()).size == 5
  })
}

fn rename_by_form(tab: BrowserTab, account: Str, name: Str) {
  tab.click("Change {account}@example.com")
  tab.click("Rename")
  tab.type(css("dialog input"), name)
  tab.click("Change name")
}

test "the manager corrects anyone's name from People, and past records show it" {
  play(() => {
    (manager, (mik, _), _) = (signed_in("manager"), invited("Mik", :mechanic), invited("Dan"))
    t1 = add_trailer(manager, "T1")
    manager.send(Server.jobs.add([t1], Schedule {
      title: "Brakes",
      every_km: 1_000,
      last_done: hour(-9),
    }))

    mik.send(Server.workshop.claim_job(Seen.of(mik.send(Server.jobs.of_trailer(t1))[0].card)))
    mik.send(
      Server.workshop.sign_off(Seen.of(mik.send(Server.jobs.of_trailer(t1))[0].card), none, "")
    )

    tab = manager.open_tab("/people")
    rename_by_form(tab, "mik", "Mick")
    tab.click("Workshop")
    expect tab.is_visible("Mick, 1 Mar 2027, 9:00 am")

    tab.click("People")
    rename_by_form(tab, "dan", "MICK")
    expect tab.has_text(css("form"), "Someone else in People is already called Mick.")
    tab.click("Cancel")
    rename_by_form(tab, "mik", "MICK")
    rename_by_form(tab, "manager", "Raelene")
    expect manager.send(Server.people.list()).map(it => it.name) == ["Raelene", "MICK", "Dan"]
  })
}

test "a driver or a mechanic renames nobody" {
  play(() => {
    yard = open_depot()
    (client, own_id, own_name) =
      each((yard.dee, yard.dee_id, "Dee"), (yard.mick, yard.mick_id, "Mick"))
    for call in [
      Server.account.rename(Edit.of(own_name, "Zed")),
      Server.people.rename(own_id, Edit.of(own_name, "Zed")),
      Server.people.rename(yard.dan_id, Edit.of("Dan", "Zed")),
    ] {
      expect client.send(call) fails e and e.kind is :forbidden
    }
  })
}

test "a name is held by anyone in People, and is freed by withdrawing their invitation" {
  play(() => {
    yard = open_depot()
    manager = yard.manager
    manager.send(Server.people.set_disabled(yard.dee_id, true))
    for _ in 0..2 {
      manager.send(Server.people.invite("Zoë", "zoe@example.com", :driver))
    }

    for name in ["DEE", "\tdee ", "ZOË"] {
      for reply in [
        manager.post_call(Server.people.invite(name, "other@example.com", :driver)),
        manager.post_call(Server.people.rename(yard.dan_id, Edit.of("Dan", name))),
        manager.post_call(Server.account.rename(Edit.of("Manager", name))),
      ] {
        expect reply.contains("is already called")
      }
    }

    expect manager.send(Server.people.invite("Dan", "zoe@example.com", :driver)) fails e
      and e.message.contains("already called Dan")
    zoe_id = manager.send(Server.people.list()).first_where(it => it.is_invited)?.id else never
    manager.send(Server.people.withdraw(zoe_id))
    manager.send(Server.people.invite("Zoë", "other@example.com", :driver))
  })
}

test "of three people who are given one name at once, only one gets it" {
  play(() => {
    yard = open_depot()
    replies = tasks.map_index(3, i => match i {
      0 => yard.manager.post_call(Server.people.invite("Sam", "sam@example.com", :driver))
      1 => yard.manager.post_call(Server.people.rename(yard.dee_id, Edit.of("Dee", "SAM")))
      else => yard.manager.post_call(Server.people.rename(yard.dan_id, Edit.of("Dan", "sam")))
    })

    expect replies.count(reply => reply.contains("is already called")) == 2
    expect yard.manager.send(Server.people.list()).count(it => it.name.lower_ascii() == "sam") == 1
  })
}

test "a manager added at start-up is let in under a name that's taken, and the duplicate may stay" {
  play(() => {
    first = signed_in("manager")
    _ = first.send(Server.account.rename(Edit.of("Manager", "Raelene")))
    inviting = Server.people.invite("Manager", "ann@example.com", :manager)
    first.send(inviting)
    start(["ADMIN_EMAIL=second@example.com"])
    (second, since) = (signed_in("second"), checkpoint())
    expect second.send(Server.people.list()).map(it => it.name) == ["Raelene", "Manager", "Manager"]

    second.send(inviting)
    expect not mailed_code("ann", since).is_empty()
    _ = second.send(Server.account.rename(Edit.of("Manager", "Sam")))
  })
}

// ## Former drivers
// What's in the name of someone who no longer drives is still the manager's to finish or put right,
// without giving it to anyone else.

type Departure = disabled | made_a_mechanic | invitation_withdrawn
type Form = correct_trip | change_plan | log_plan

test "each form keeps a driver who no longer drives" {
  set_time_limit(3m)
  play(() => {
    yard = open_depot()
    manager = yard.manager
    manager.send(Server.people.invite("Wes", "wes@example.com", :driver))
    wes_id = manager.send(Server.people.list()).first_where(it => it.name == "Wes")?.id else never
    trip_id = manager.send(Server.trips.log(run(wes_id, 100, -20, -10, [yard.t1])))
    plan_id = manager.send(Server.plans.add(run(wes_id, 100, -8, 1, [yard.t2])))
    match each(Departure.disabled, Departure.made_a_mechanic, Departure.invitation_withdrawn) {
      :disabled => manager.send(Server.people.set_disabled(wes_id, true))
      :made_a_mechanic => manager.send(Server.people.set_role(wes_id, :mechanic))
      :invitation_withdrawn => manager.send(Server.people.withdraw(wes_id))
    }

    form = each(Form.correct_trip, Form.change_plan, Form.log_plan)
    tab = manager.open_tab(match form {
      :correct_trip => "/trips/{trip_id}/correct"
      :change_plan => "/plans/{plan_id}/edit"
      :log_plan => "/plans/{plan_id}/log"
    })

    tab.type("Distance in km", "900")
    tab.type("Departure", "2027-03-01T01:00")
    if form is not :change_plan { tab.type("Arrival", "2027-03-01T08:00") }

    // A slip of the hand mustn't lose them either.
    if each(false, true) {
      tab.type("Driver", "Dan")
      tab.type("Driver", "Wes")
    }

    tab.click(css("form .primary"))
    if form is :log_plan { tab.click(css("tbody tr:first-child a")) }
    expect tab.texts(css(".facts dd")).starts_with(["900 km", "Wes"])
  })
}
