import server/scenarios
import ./depot { open_depot }
import ./main { play }
import ./people

with scenarios

test "striking out a sign-off puts the count back to the one before" {
  play(() => {
    yard = open_depot()
    yard.set_job(yard.t1, "Brakes", 1_000)
    _ = yard.drive(900, -70, -60, [yard.t1])
    _ = yard.drive(250, -40, -30, [yard.t1])
    yard.service(yard.t1, "Brakes", -50)
    yard.service(yard.t1, "Brakes", -5)
    signed = yard.mick.send(Server.services.recent())
    yard.mick.send(Server.services.strike_out(signed[0].id))
    expect yard.job(yard.t1, "Brakes").wear.run_km == 250
    yard.manager.send(Server.services.strike_out(signed[1].id))
    expect yard.job(yard.t1, "Brakes").wear.run_km == 1_150
    expect yard.dee.send(Server.services.recent()).map(it => it.struck_out?.name else "")
      == ["Mick", "Manager"]
  })
}

test "a driver can't strike out a sign-off, even one they made, and nor can another mechanic" {
  play(() => {
    yard = open_depot()
    yard.set_job(yard.t1, "Brakes", 1_000)
    yard.service(yard.t1, "Brakes", -5)
    yard.manager.send(Server.people.set_role(yard.mick_id, :driver))
    for other in [copy yard.dee, copy yard.mo, copy yard.mick] {
      signed = copy other.send(Server.services.recent())[0]
      expect not signed.may_strike_out
      expect other.send(Server.services.strike_out(signed.id)) fails e and e.kind is :forbidden
    }
  })
}
