import server/scenarios
import ./defects
import ./depot { open_depot }
import ./main { play }

with scenarios

test "a search finds the entries that have every word, with their running totals" {
  play(() => {
    yard = open_depot()
    yard.set_job(yard.t1, "Brakes", 1_000)
    _ = yard.drive(100, -30, -20, [yard.t1])
    yard.service(yard.t1, "Brakes", -15)
    _ = yard.drive(20, -10, -5, [yard.t1])
    (leak, lens) =
      (yard.report(yard.t1, "Air leak", :safe), yard.report(yard.t1, "Cracked lens", :safe))
    _ = yard.report(yard.t2, "Air leak", :safe)
    yard.dan.send(Server.defects.raise(leak))
    yard.manager.send(Server.defects.lower(yard.defect_card(yard.t1, leak), "Taped up"))
    yard.manager.send(Server.defects.dismiss(yard.defect_card(yard.t1, lens), "Only dirt"))
    yard.repair(yard.t1, leak, "Replaced hose")
    for (search, totals) in [
      ("", "120 120 120 120 120 120 120 100 100"),
      ("LEAK", "120 120 120 120"),
      ("leak dan", "120"),
      ("taped", "120"),
      ("dismissed dirt", "120"),
      ("reported", "120 120"),
      ("repair", "120"),
      ("mick", "120 100"),
      ("darwin", "120 100"),
      ("brakes hose", ""),
    ] {
      found = yard.mo.send(Server.history.of_trailer(yard.t1, Query { search }))
      expect found.rows.map(entry => "{entry.total_km}").join(" ") == totals
      expect found.total == found.rows.size
    }
  })
}
