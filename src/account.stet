// Joining, signing in, and a user's own account.
import calls { Edit }
import unicode
import server/backend { Password, Session, Staff, Tx, User }
import ../share/joining { anyone_may_join }
import ./access
import ./account_mail
import ./roles { Role }
import ./state { database, State }

pub type UserName = state.UserName

pub fn name_of(db: State, user_id: Str) -> Text { db.names.get(user_id) else "" }

// A Stamp as the page shows it.
pub data Signature { name: Text, at: Moment }

pub fn signature(db: State, stamp: state.Stamp) -> Signature {
  Signature { name: name_of(db, stamp.by_id), at: stamp.at }
}

// The page shows a button only if the matching answer here is true.
pub data Me {
  id: Text,
  name: Text,
  role: Role,
  may_drive: Bool,
  may_repair: Bool,
  may_manage: Bool,
}

export query me(user: User, db: State) -> Me {
  actor = access.reader(user)
  Me {
    id: actor.id,
    name: name_of(db, actor.id),
    role: actor.role,
    may_drive: actor.may(:drive),
    may_repair: actor.may(:repair),
    may_manage: actor.may(:manage),
  }
}

// The first manager starts out as "Manager". Only a manager changes a name, so that nobody can make
// their trips or sign-offs look like someone else's.
export mutation rename(
  _staff: Staff,
  edit db: State,
  edit tx: Tx,
  change: Edit<UserName>,
) -> UserName {
  change_name(edit db, tx, tx.user_id, change)
}

// Records hold only a person's id, so they all show the new name.
pub fn change_name(edit db: State, tx: Tx, id: Str, change: Edit<UserName>) -> UserName {
  name = change.over(db.names.get(id) else fail calls.not_found())
  check_name_is_free(db, tx, id, name)
  db.names.put(id, name)
  name
}

// Someone whose invitation was withdrawn isn't in People, so their name is free again.
pub fn check_name_is_free(db: State, tx: Tx, id: Str, name: Str) {
  key = unicode.name_key(name)
  (_, taken) = db.names.all().to_list().first_where(((other_id, other)) => {
    other_id != id and tx.members.get(other_id) is not none and unicode.name_key(other) == key
  }) else return

  fail calls.invalid("Someone else in People is already called {unicode.trim(taken)}.")
}

// The page calls this twice: the first call mails a code, and the second brings it. Without that, a
// stranger could take someone's address, and be given their records by staff who go by it. The
// function that's passed last runs in the transaction that adds the user. It can refuse them or
// save rows.
export mutation join(
  edit session: Session,
  name: UserName,
  email: Text,
  password: Password,
  code: Text?,
) by anyone {
  safe to repeat

  if not anyone_may_join { fail calls.forbidden("You need an invitation to join.") }
  account_mail.check_can_send()
  backend.sign_up_with_code(edit session, email, password, code, database, (draft, user) => {
    draft.state.names.insert(user.id, name)
  })
}

export mutation sign_in(edit session: Session, email: Text, password: Password) by anyone {
  safe to repeat

  backend.sign_in(edit session, email, password, database)
}

export mutation change_password(
  edit session: Session,
  user: User,
  old_password: Password,
  new_password: Password,
) {
  backend.change_password(edit session, user, old_password, new_password, database, (_, _) => {})
}
