// These tests break each rule on purpose. The mutations never do, so nothing else would notice if a
// rule were weakened or removed.
import server/saved_state
import ../share/trailer_details { TrailerDetails }
import ./state { Trailer }

table Person | role: Role {
  dee        | :driver
  dan        | :driver
  mick       | :mechanic
  mo         | :mechanic
  boss       | :manager
}

const now = Moment.epoch() + 1_000h

fn trailer(number: Str) -> Trailer { Trailer { details: TrailerDetails { number } } }

fn sample_state() -> State {
  var db = State {}
  db.trailers.insert("t1", trailer("T1"))
  db
}

fn is_allowed(person: Person, make_edit: fn(edit State)) -> Bool {
  before = sample_state()
  var after = copy before, tx = saved_state.fake_tx(person.name, now, person.role.rank())
  make_edit(edit after)
  saved_state.run_rules(before, after, edit tx)
  tx.broken_rule is none
}

// Returns everyone whom the rules would let make this edit.
fn who_may(make_edit: fn(edit State)) -> List<Person> {
  Person.all.filter(person => is_allowed(person, make_edit))
}

test "only a manager names someone else" {
  expect who_may(db => db.names.put("dee", "Dee")) == [:dee, :boss]
}

test "only a manager changes a trailer, and nobody erases one" {
  id = each("t1", "t2")
  expect who_may(db => db.trailers.put(id, trailer("T2"))) == [:boss]
  expect who_may(db => db.trailers.remove("t1")).is_empty()
}
