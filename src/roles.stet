// Each account has one role, which is saved as its rank (`user.role`). An engineer isn't a higher
// kind of agent, so access.stet goes by the role and not by the rank.

pub type Role = customer | agent | engineer | admin

// The gap is for roles that are added later, since a saved rank can't change its meaning.
pub table Role.rank(self) -> Int {
  :customer => 0
  :agent    => 1
  :engineer => 2
  :admin    => 5
}

pub table with_rank(rank: Int) -> Role {
  1    => :agent
  2    => :engineer
  5    => :admin
  else => :customer
}

claim every role: Role { with_rank(role.rank()) == role }

// No other rank makes anyone staff, least of all the 0 that everyone who joins has.
claim with_rank(0) is :customer

claim every rank: Int {
  with_rank(rank) is :customer or with_rank(rank).rank() == rank
}
