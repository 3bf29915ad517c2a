// Each account has one role, which is saved as its rank (`user.role`).

pub type Role = operator | lead | admin

// A saved rank can't change its meaning, so the gap leaves room for another role.
pub table Role.rank(self) -> Int {
  :operator => 0
  :lead     => 1
  :admin    => 5
}

pub fn with_rank(rank: Int) -> Role {
  Role.all.filter(role => role.rank() <= rank).max_by(role => role.rank()) else :operator
}
