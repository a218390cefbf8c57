// Each account has one role, which is saved as its rank (`user.role`). An export that takes `Staff`
// in place of `User` is only for coordinators.

pub type Role = editor | coordinator

// The gap is for roles that are added later, since a saved rank can't change its meaning.
pub table Role.rank(self) -> Int {
  :editor      => 0
  :coordinator => 5
}

pub fn with_rank(rank: Int) -> Role {
  if rank >= Role.coordinator.rank() { :coordinator } else { :editor }
}

// The store's rules and `Staff` go by rank, so an editor's has to be below a coordinator's.
claim every role: Role { with_rank(role.rank()) == role }
