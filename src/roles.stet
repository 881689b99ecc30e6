// Each account has one role, which is saved as its rank (`user.role`). A higher rank doesn't
// include a lower one: access.stet says what each role may do. An export that takes `Staff` is for
// admins.

pub type Role = leaver | officer | admin

// The gap is for later roles, since a saved rank can't change its meaning.
pub table Role.rank(self) -> Int {
  :leaver  => 0
  :officer => 1
  :admin   => 5
}

pub fn with_rank(rank: Int) -> Role {
  claim every role: Role {
    if rank == role.rank() { result == role }
  }

  if rank >= Role.admin.rank() { return :admin }
  if rank == Role.officer.rank() { :officer } else { :leaver }
}
