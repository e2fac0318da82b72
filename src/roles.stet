// Each account has one role, which is saved as its rank (`user.role`). A higher rank doesn't
// include a lower one, so access.stet says what each may do.

// Whoever joins without an invitation is a newcomer, until an admin gives them a role.
pub table Role | label: Str {
  newcomer     | "Newcomer"
  editor       | "Editor"
  manager      | "Production manager"
  admin        | "Admin"
}

// The gap is for roles that are added later, since a saved rank can't change its meaning.
pub table Role.rank(self) -> Int {
  :newcomer => 0
  :editor   => 1
  :manager  => 2
  :admin    => 5
}

pub fn with_rank(rank: Int) -> Role {
  Role.all.first_where(role => role.rank() == rank) else :newcomer
}
