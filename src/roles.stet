// Each account has one role, which is saved as its rank (`user.role`). An export that takes `Staff`
// in place of `User` refuses everyone but a clerk.

pub type Role = council | head | clerk

// The gap is for roles that are added later, since a saved rank can't change its meaning.
pub table Role.rank(self) -> Int {
  :council => 0
  :head    => 1
  :clerk   => 5
}

pub fn with_rank(rank: Int) -> Role {
  if rank >= Role.clerk.rank() { return :clerk }
  if rank >= Role.head.rank() { :head } else { :council }
}
