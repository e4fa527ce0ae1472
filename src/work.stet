// What's common to jobs and defects, which the workshop claims by the same rules.
import calls
import server/store
import ./access { Actor, WorkAction }
import ./account
import ./state { Defect, Job, Stamp, State }

// What the page may offer. Nothing is done to a retired trailer.
pub fn actions(db: State, actor: Actor, trailer_id: Str, claimed: Stamp?) -> List<WorkAction> {
  WorkAction.all.filter(
    action => actor.may_work_on(claimed, action) and not is_retired(db, trailer_id)
  )
}

pub fn check_is_in_service(db: State, trailer_id: Str) {
  if is_retired(db, trailer_id) { fail calls.invalid("That trailer has been retired.") }
}

fn is_retired(db: State, trailer_id: Str) -> Bool {
  db.trailers.get(trailer_id)?.retired_at is not none
}

// Keeps a job or a defect from vanishing while someone is working on it.
pub fn check_is_unclaimed(db: State, claimed: Stamp?, title: Str) {
  mechanic = account.name_of(db, claimed?.by_id else return)
  fail calls.invalid(
    "{mechanic} has claimed “{title}”. It has to be signed off or handed back first."
  )
}

// Puts the jobs and defects of someone who has left the workshop back on the board.
pub fn release_claims(edit db: State, mechanic_id: Str) {
  claim has_no_claims(db, mechanic_id)

  release_in(edit db.defects, mechanic_id)
  release_in(edit db.jobs, mechanic_id)
}

pub spec fn has_no_claims(db: State, mechanic_id: Str) -> Bool {
  every id: Text {
    db.jobs.row(id)?.claimed?.by_id != mechanic_id
      and db.defects.row(id)?.claimed?.by_id != mechanic_id
  }
}

trait Claimable {
  is_claimed_by(self, mechanic_id: Str) -> Bool
  unclaimed(self) -> Self
}

Job is Claimable {
  fn is_claimed_by(self, mechanic_id: Str) -> Bool { @claimed?.by_id == mechanic_id }
  fn unclaimed(self) -> Job { Job { ..self, claimed: none } }
}

Defect is Claimable {
  fn is_claimed_by(self, mechanic_id: Str) -> Bool { @claimed?.by_id == mechanic_id }
  fn unclaimed(self) -> Defect { Defect { ..self, claimed: none } }
}

fn release_in<T: Claimable + Copy + Owned + Equal, By: store.Indexes<Text, T>>(
  edit saved: store.Table<Text, T, store.InMemory, By>,
  mechanic_id: Str,
) {
  claim every id: Text {
    if saved.row(id) is some(it) { not it.is_claimed_by(mechanic_id) }
  }

  ids = saved.all().keys()
  for at, id in ids {
    invariant every i in 0..at {
      if saved.row(ids[i]) is some(it) { not it.is_claimed_by(mechanic_id) }
    }

    invariant every other_id: Text {
      saved.row(other_id) == (old saved).row(other_id)
        or ((old saved).row(other_id) is some(was) and saved.row(other_id) == was.unclaimed())
    }

    row = saved.get(id) else continue
    if row.is_claimed_by(mechanic_id) { saved.put(id, row.unclaimed()) }
  }
}
