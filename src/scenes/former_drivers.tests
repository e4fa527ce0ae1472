// What's in the name of someone who no longer drives is still the manager's to finish or put right,
// without giving it to anyone else.
import test_tabs { css }
import server/scenarios
import ../depot { open_depot, run }
import ../main { play }
import ../people
import ../plans
import ../trips

with scenarios, test_tabs

type Departure = disabled | made_a_mechanic | invitation_withdrawn
type Form = correct_trip | change_plan | log_plan

test "each form keeps a driver who no longer drives" {
  set_time_limit(3m)
  play(() => {
    yard = open_depot()
    manager = yard.manager
    manager.send(Server.people.invite("Wes", "wes@example.com", :driver))
    wes_id = manager.send(Server.people.list()).first_where(it => it.name == "Wes")?.id else never
    trip_id = manager.send(Server.trips.log(run(wes_id, 100, -20, -10, [yard.t1])))
    plan_id = manager.send(Server.plans.add(run(wes_id, 100, -8, 1, [yard.t2])))
    match each(Departure.disabled, Departure.made_a_mechanic, Departure.invitation_withdrawn) {
      :disabled => manager.send(Server.people.set_disabled(wes_id, true))
      :made_a_mechanic => manager.send(Server.people.set_role(wes_id, :mechanic))
      :invitation_withdrawn => manager.send(Server.people.withdraw(wes_id))
    }

    form = each(Form.correct_trip, Form.change_plan, Form.log_plan)
    tab = manager.open_tab(match form {
      :correct_trip => "/trips/{trip_id}/correct"
      :change_plan => "/plans/{plan_id}/edit"
      :log_plan => "/plans/{plan_id}/log"
    })

    tab.type("Distance in km", "900")
    tab.type("Departure", "2027-03-01T01:00")
    if form is not :change_plan { tab.type("Arrival", "2027-03-01T08:00") }

    // A slip of the hand mustn't lose them either.
    if each(false, true) {
      tab.type("Driver", "Dan")
      tab.type("Driver", "Wes")
    }

    tab.click(css("form .primary"))
    if form is :log_plan { tab.click(css("tbody tr:first-child a")) }
    expect tab.texts(css(".facts dd")).starts_with(["900 km", "Wes"])
  })
}
