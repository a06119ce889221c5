// Everyone with an account is one of the bus's crew. Their role is saved as its rank (`user.role`).
// An export that takes `Staff` in place of `User` is only for curators.

pub type Role = guide | curator

// The gap is for roles that are added later, since a saved rank can't change its meaning.
pub table Role.rank(self) -> Int {
  :guide   => 0
  :curator => 5
}

pub fn is_curator(rank: Int) -> Bool { rank >= Role.curator.rank() }

// The rules and the code both ask `is_curator`, so only this would notice a slip in it.
pub proof fn guides_are_not_curators(role: Role) {
  claim is_curator(role.rank()) == (role == :curator)
}

pub fn with_rank(rank: Int) -> Role {
  if is_curator(rank) { :curator } else { :guide }
}
