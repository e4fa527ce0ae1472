// Each account has one role, which is saved as its rank (`user.role`). access.stet says what each
// role may do.

pub type Role = driver | mechanic | manager

// The gap is for roles that are added later, since a saved rank can't change its meaning.
pub table Role.rank(self) -> Int {
  :driver   => 0
  :mechanic => 1
  :manager  => 5
}

pub fn with_rank(rank: Int) -> Role {
  claim every role: Role {
    if rank == role.rank() { result == role }
  }

  if rank >= Role.manager.rank() { return :manager }
  if rank >= Role.mechanic.rank() { :mechanic } else { :driver }
}
