// Each account has one role, which is saved as its rank (`user.role`). An export that takes `Staff`
// in place of `User` refuses anyone whose rank is below a maker's.
import calls

// Whoever joins is a newcomer until a maker lets them in, so a stranger can't use up a day.
pub type Role = newcomer | restaurant | maker | admin

// The gaps are for roles that you add later, since a saved rank can't change its meaning.
pub table Role.rank(self) -> Int {
  :newcomer   => 0
  :restaurant => 1
  :maker      => 3
  :admin      => 5
}

pub fn with_rank(rank: Int) -> Role {
  Role.all.filter(role => role.rank() <= rank).max_by(role => role.rank()) else :newcomer
}

pub fn check_at_least(rank: Int, least: Role) {
  if rank < least.rank() { fail calls.forbidden("You aren't allowed to do that.") }
}
