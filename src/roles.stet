// Each account has one role, which is saved as its rank (`user.role`). An export that takes `Staff`
// in place of `User` refuses anyone but a manager.

pub type Role = lead | analyst | manager

// The gap is for roles that are added later, since a saved rank can't change its meaning.
pub table Role.rank(self) -> Int {
  :lead    => 0
  :analyst => 1
  :manager => 5
}

pub fn with_rank(rank: Int) -> Role {
  claim every role: Role {
    if rank == role.rank() { result == role }
  }

  if rank >= Role.manager.rank() { return :manager }
  if rank >= Role.analyst.rank() { :analyst } else { :lead }
}
