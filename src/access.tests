import server/access_test { Customer }
import server/scenarios { anonymous }
import server/two_worlds
import ../share/schedule { Schedule }
import ./account { signed_in }
import ./defects
import ./depot { add_trailer, hour, open_depot, run }
import ./jobs
import ./main { play }
import ./people { invited }
import ./trips

// Everyone works on the one fleet, so this tests the roles, and doesn't keep users' data apart. It
// finds each export by itself.
test "each route refuses the roles that it isn't for" with scenarios {
  set_time_limit(10m)
  access_test.run(play, set_up_users, [:shared("/*")])
}

// This plays a scene twice, changing only the secret, and fails if any route then sends an outsider
// something different.
test "only a manager can tell what someone's email address is" with scenarios {
  set_time_limit(10m)
  two_worlds.run(play, worlds => {
    yard = open_depot()
    manager = yard.manager
    _ = worlds.secretly_either(
      owner: manager,
      outsiders: [copy yard.dee, copy yard.mick, anonymous()],
      () => manager.post_call(Server.people.invite("Ann", "ann@example.com", :driver)),
      () => manager.post_call(Server.people.invite("Ann", "amy@example.com", :driver)),
    )

    // The test can't make up valid journeys by itself, so these show it how.
    _ = yard.drive(100, -5, -1, [yard.t1])
    _ = yard.plan(100, 1, 5, [yard.t1])
  })
}

// These list what a role may use after `except`, so that a route that's added later is refused too.
const beyond_anyone = """
  /_calls/* except /_calls/account/* /_calls/reset/* /_calls/session /_calls/sign_out
  /_calls/trailers/list /_calls/trip_log/* /_calls/journeys/* /_calls/jobs/of_trailer
  /_calls/services/recent /_calls/trailers/one /_calls/board/* /_calls/history/*
  /_calls/outlooks/* /_calls/defects/of_trailer /_calls/defects/report /_calls/defects/raise
  """

const not_for_drivers = "{beyond_anyone} /_calls/trips/* /_calls/plans/*"

const not_for_mechanics = "{beyond_anyone} /_calls/workshop/* /_calls/repairs/* /_calls/repeats/* /_calls/services/strike_out"

const not_for_leavers = """
  /_calls/* except /_calls/account/join /_calls/account/sign_in /_calls/reset/* /_calls/session
  /_calls/sign_out
  """

fn set_up_users(name: Str) -> Customer {
  manager = signed_in("manager")
  (driver, driver_id) = invited("driver-{name}", :driver)
  (mechanic, _) = invited("mechanic-{name}", :mechanic)
  (leaver, leaver_id) = invited("left-{name}", :manager)
  manager.send(Server.people.set_disabled(leaver_id, true))
  trailer_id = add_trailer(manager, name)
  _ = driver.send(Server.trips.log(run(driver_id, 500, -20, -10, [trailer_id])))
  manager.send(Server.jobs.add([trailer_id], Schedule {
    title: name,
    every_km: 400,
    last_done: hour(-99),
  }))

  _ = driver.send(Server.defects.report(trailer_id, name, :unsafe))

  Customer {
    people: [manager, copy driver, copy mechanic],
    refused: [(driver, not_for_drivers), (mechanic, not_for_mechanics), (leaver, not_for_leavers)],
  }
}
