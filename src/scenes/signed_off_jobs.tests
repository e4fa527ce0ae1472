// A job may be signed off while the manager is changing when it was last done.
import calls { Edit }
import test_tabs { BrowserTab, css }
import server/scenarios { wait }
import ../../share/schedule { Schedule }
import ../depot { Depot, depot_with_brakes, hour, open_depot }
import ../jobs
import ../main { play }
import ../services
import ./page { messages }

with scenarios, test_tabs

const refusal = "This job has been signed off, and counts from then. Its “Last done” and extra km can't be changed. Save again to keep any other change."

fn edit_brakes(yard: Depot) -> BrowserTab {
  tab = yard.manager.open_tab("/trailers/{yard.t1}")
  tab.click("More for Brakes")
  tab.click("Edit job")
  tab
}

fn count(tab: BrowserTab) -> List<Text> { tab.texts(css(".job .count span")) }

test "a date that was typed before a sign-off is refused, and a second Save keeps the rest" {
  play(() => {
    yard = depot_with_brakes()
    _ = yard.drive(1_200, -4 * 24, -4 * 24 + 14, [yard.t1])
    tab = edit_brakes(yard)
    tab.type("Last done", "2027-03-01T08:00")
    tab.type("Repeat every (km)", "1100")
    yard.service(yard.t1, "Brakes", -13 * 24)
    wait(5s)
    tab.click("Save")
    expect count(tab) == ["1,200 of 1,000 km", "Last done 16 Feb 2027"]
    expect tab.texts(css("dialog .form-error")) == [refusal]
    tab.click("Save")
    expect count(tab) == ["1,200 of 1,100 km", "Last done 16 Feb 2027"]
    expect messages(tab).is_empty()

    job = yard.job(yard.t1, "Brakes")
    for changed in [
      Schedule { ..job.schedule, last_done: hour(-1) },
      Schedule { ..job.schedule, last_done: hour(-99 * 24) },
      Schedule { ..job.schedule, unlogged_km: 50 },
    ] {
      expect yard.manager.send(Server.jobs.update(job.id, Edit.of(job.schedule, changed))) fails e
        and e.message == refusal
    }

    expect yard.job(yard.t1, "Brakes") == job
    yard.mick.send(Server.services.strike_out(job.card.last_service_id else never))
    later = edit_brakes(yard)
    later.type("Last done", "2027-03-01T08:00")
    later.click("Save")
    expect count(later) == ["0 of 1,100 km", "Last done 1 Mar 2027"]
  })
}

test "whatever was typed in a field that has gone, one Save is refused and the next is saved" {
  set_time_limit(3m)
  play(() => {
    yard = open_depot()

    // The field shows only the minutes of this time.
    brakes = Schedule {
      title: "Brakes",
      every_km: 1_000,
      last_done: hour(-50) + 1_234ms,
      unlogged_km: 70,
    }

    yard.manager.send(Server.jobs.add([yard.t1], brakes))
    tab = edit_brakes(yard)
    (field, text) = each(
      ("Last done", "2027-03-01T08:00"),
      ("Last done", "2027-01-01T08:00"),
      ("Last done", "2028-01-01T08:00"),
      ("Last done", ""),
      ("Extra km since then", "500"),
      ("Extra km since then", "lots"),
      ("Job", "Brakes"),
    )
    tab.type(field, text)
    tab.type("Repeat every (km)", "1100")

    // The page may or may not have heard of the sign-off. Text that doesn't fit is never sent.
    has_heard = text is "" | "lots" or each(true, false)
    if not has_heard {
      tab.set_network(:late_request(1s))
      tab.click("Save")
    }

    yard.service(yard.t1, "Brakes", -10)
    wait(5s)
    if has_heard { tab.click("Save") }
    if field != "Job" {
      expect tab.texts(css(".form-error, .field-error")) == [refusal]
      expect yard.job(yard.t1, "Brakes").schedule == brakes
      tab.click("Save")
    }

    expect yard.job(yard.t1, "Brakes").schedule == Schedule { ..brakes, every_km: 1_100 }

    // If a field goes while its text is being refused, the page quotes that text, which wasn't
    // saved.
    quoted = messages(tab).map(it => it.cut_text("You had typed: ").1 else it)
    expect quoted == if has_heard or field == "Job" { [] } else { ["“{text}” Dismiss"] }
  })
}
