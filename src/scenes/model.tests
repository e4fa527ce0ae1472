// Compares the server with a plain model, as trips and services are entered and put right in any
// order. The times are drawn from a few hours, so that many of them tie or overlap.
import calls { Edit, Seen }
import random
import server/scenarios
import ../../share/journey { Journey }
import ../depot { Depot, hour, open_depot, run }
import ../main { play }
import ../services
import ../trips

data SignOff { trailer_id: Text, done: Int }

// Both are by id, and hold only what hasn't been struck out.
data Model { trips: Map<Text, Journey> = Map(), sign_offs: Map<Text, SignOff> = Map() }

test "every distance matches a plain model" with scenarios {
  set_time_limit(3m)
  seed = each(0..8)
  play(() => {
    yard = open_depot()
    fleet: List<Text> = [yard.t1, yard.t2, yard.t3]
    for id in fleet { yard.set_job(id, "Brakes", 1_000) }
    var model = Model {}, dice = random.new(seed)
    for _ in 0..60 {
      (start, pick, ticks) = (dice.below(20) - 30, dice.below(100), dice.below(7) + 1)
      train = [0, 1, 2].filter(i => (ticks >> i) % 2 == 1).map(i => fleet[i])
      trip = run(yard.dee_id, dice.below(900) + 1, start, start + dice.below(3) + 1, train)
      match dice.below(9) {
        0..=2 => model.log(yard, trip)
        3..=4 => model.correct(yard, pick, trip)
        5 => model.strike_out_trip(yard, pick)
        6..=7 => model.sign_off(yard, SignOff { trailer_id: fleet[pick % 3], done: start })
        else => model.strike_out_sign_off(yard, pick)
      }

      expect yard.distances() == fleet.map(id => model.km_after(id, -1_000))
      for id in fleet {
        expect yard.job(id, "Brakes").wear.run_km == model.km_after(id, model.last_done(id))
      }
    }
  })
}

fn Model.last_done(self, trailer_id: Str) -> Int {
  @sign_offs.values().filter(it => it.trailer_id == trailer_id).map(it => it.done).max() else -1_000
}

fn Model.km_after(self, trailer_id: Str, since: Int) -> Int {
  var km = 0
  for _, trip in @trips {
    if trip.trailer_ids.has(trailer_id) and hour(since) < trip.arrival { km += trip.km }
  }

  km
}

fn Model.has_room_for(self, id: Str, trip: Journey) -> Bool {
  @trips.all((other_id, other) => {
    other_id == id
      or max(other.departure, trip.departure) >= min(other.arrival, trip.arrival)
      or not other.trailer_ids.any(it => trip.trailer_ids.has(it))
  })
}

fn Model.log(edit self, yard: Depot, trip: Journey) {
  call = Server.trips.log(trip)
  if @has_room_for("", trip) {
    @trips[yard.dee.send(call)] = trip
  } else {
    expect yard.dee.send(call) fails e and e.message.contains("already logged")
  }
}

fn Model.correct(edit self, yard: Depot, pick: Int, trip: Journey) {
  id = picked(@trips.keys(), pick) else return
  call = Server.trips.correct(id, Edit.of(@trips.get(id) else never, trip))
  if @has_room_for(id, trip) {
    _ = yard.dee.send(call)
    @trips[id] = trip
  } else {
    expect yard.dee.send(call) fails e and e.message.contains("already logged")
  }
}

fn Model.strike_out_trip(edit self, yard: Depot, pick: Int) {
  id = picked(@trips.keys(), pick) else return
  yard.dee.send(Server.trips.strike_out(id, Seen.of(@trips.swap_remove(id) else never)))
}

fn Model.sign_off(edit self, yard: Depot, drawn: SignOff) {
  signed = SignOff { ..drawn, done: max(drawn.done, @last_done(drawn.trailer_id)) }
  yard.service(signed.trailer_id, "Brakes", signed.done)
  @sign_offs[yard.mick.send(Server.services.recent())[0].id] = signed
}

fn Model.strike_out_sign_off(edit self, yard: Depot, pick: Int) {
  id = picked(@sign_offs.keys(), pick) else return
  yard.mick.send(Server.services.strike_out(id))
  _ = @sign_offs.swap_remove(id)
}

fn picked(ids: [Text], pick: Int) -> Text? {
  if ids.is_empty() { none } else { ids[pick % ids.size] }
}
