// Each account has one role, which is saved as its rank (`user.role`). An export that takes `Staff`
// in place of `User` is for sewers only.

pub type Role = wearer | sewer

// The gap is for roles that are added later, since a saved rank can't change its meaning.
pub table Role.rank(self) -> Int {
  :wearer => 0
  :sewer  => 5
}

pub fn with_rank(rank: Int) -> Role {
  if rank >= Role.sewer.rank() { :sewer } else { :wearer }
}
