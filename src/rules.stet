// The rules that `State.rules` holds every change to. They don't call access.stet, so that one slip
// can't change both what a mutation allows and what it's checked against.
import server/saved_state { Tx }
import ./roles { Role }
import ./state { State }

fn is_manager(tx: Tx) -> Bool { tx.role >= Role.manager.rank() }

pub fn only_manager_names_others(before: State, after: State, tx: Tx) -> Bool {
  after.names.all_changes(before.names, (id, _, _) => id == tx.user_id or is_manager(tx))
}

pub fn only_manager_changes_trailers(before: State, after: State, tx: Tx) -> Bool {
  after.trailers.all_changes(
    before.trailers,
    (_, _, trailer) => is_manager(tx) and trailer is not none,
  )
}
