// Who may do what. Mutations get their rows from these functions, and don't test the user
// themselves. Queries ask them too, so the page offers only what the server would allow.
import calls
import server/backend { Tx, User }
import ./roles
import ./roles { Role }

// Whoever is asking.
pub type Actor { pub readonly id: Text, pub readonly role: Role }

pub fn reader(user: User) -> Actor { Actor { id: user.id, role: roles.with_rank(user.role) } }

// A mutation goes by its Tx, since that's who `State.rules` judges.
pub fn writer(tx: Tx) -> Actor { Actor { id: tx.user_id, role: roles.with_rank(tx.role) } }

pub type Duty = drive | repair | manage

table has_duty(role: Role, duty: Duty) -> Bool {
  :manager  | _       => true
  :driver   | :drive  => true
  :mechanic | :repair => true
  _         | _       => false
}

table refusal(duty: Duty) -> Str {
  :drive  => "Only drivers and the workshop manager can log or plan trips."
  :repair => "Only mechanics and the workshop manager can claim or sign off jobs."
  :manage => "Only the workshop manager can do that."
}

pub fn Actor.may(self, duty: Duty) -> Bool { has_duty(@role, duty) }

pub fn Actor.permit(self, duty: Duty) {
  if not @may(duty) { fail calls.forbidden(refusal(duty)) }
}
