import server/scenarios { wait }
import ./depot { hour, open_depot }
import ./main { play }
import ./trailers

with scenarios

test "anyone reports a defect, which is dated now and names them" {
  play(() => {
    yard = open_depot()
    wait(1h)
    for person in [copy yard.dan, copy yard.mo, copy yard.manager] {
      _ = person.send(Server.defects.report(yard.t1, "Air leak", :unsafe))
    }

    found = yard.defects(yard.t1)
    expect found.map(it => it.reported.name) == ["Dan", "Mo", "Manager"]
    expect found.all(it => hour(1) <= it.reported.at < hour(1) + 1m)
    expect yard.defects(yard.t2).is_empty()
  })
}

test "a report on a trailer that's retired or missing is refused" {
  play(() => {
    yard = open_depot()
    yard.manager.send(Server.trailers.set_retired(yard.t1, true))
    expect yard.report(yard.t1, "Air leak", :safe) fails e and e.message == "T1 has been retired."
    expect yard.report("missing", "Air leak", :safe) fails e and e.kind is :not_found
  })
}

test "the server refuses a report that's blank, too long, or neither safe nor unsafe" {
  play(() => {
    yard = open_depot()
    for (fault, choice, status) in [
      ("", `,"severity":"safe"`, 400),
      ("  ", `,"severity":"safe"`, 400),
      ("é".repeat(201)[..], `,"severity":"safe"`, 400),
      ("Air leak", "", 400),
      ("Air leak", `,"severity":""`, 400),
      ("é".repeat(200)[..], `,"severity":"safe"`, 200),
    ] {
      body = "\{\"trailer_id\":\"{yard.t1}\",\"fault\":\"{fault}\"{choice}}"
      expect yard.dee.post("/_calls/defects/report", body).status() == status
    }

    expect yard.defects(yard.t1).size == 1
  })
}
