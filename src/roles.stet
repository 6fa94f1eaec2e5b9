// An account's role in the league, which is saved as its rank (`user.role`). An export that takes
// `Staff` in place of `User` is only for secretaries. A post in a club, such as captain, is
// separate from this.

pub type Role = member | secretary

// The gap is for roles that are added later, since a saved rank can't change its meaning.
pub table Role.rank(self) -> Int {
  :member    => 0
  :secretary => 5
}

pub fn is_secretary(rank: Int) -> Bool { rank >= Role.secretary.rank() }

// The rules and the code both call `is_secretary`, so only this would notice a mistake in it.
claim every role: Role { is_secretary(role.rank()) == (role is :secretary) }

pub fn with_rank(rank: Int) -> Role {
  if is_secretary(rank) { :secretary } else { :member }
}
