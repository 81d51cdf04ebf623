// Each account has one role, which is saved as its rank (`user.role`). A higher rank doesn't
// include a lower one's work, so access.stet says what each may do.

pub type Role = viewer | developer | editor | admin

// The gap is for roles that are added later, since a saved rank can't change its meaning.
pub table Role.rank(self) -> Int {
  :viewer    => 0
  :developer => 1
  :editor    => 2
  :admin     => 5
}

pub table with_rank(rank: Int) -> Role {
  1    => :developer
  2    => :editor
  5    => :admin
  else => :viewer
}

claim every role: Role { with_rank(role.rank()) == role }
