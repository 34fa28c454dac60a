// Each account has one role, which is saved as its rank (`user.role`). An export that takes `Staff`
// in place of `User` refuses anyone whose rank is below a coordinator's.
import calls
import ../share/terms { Role }

// A saved rank can't change its meaning, so the gap leaves room for other roles.
pub table rank(role: Role) -> Int {
  :worker      => 0
  :coordinator => 1
  :admin       => 5
}

pub fn with_rank(saved_rank: Int) -> Role {
  Role.all.filter(role => rank(role) <= saved_rank).max_by(role => rank(role)) else :worker
}

pub fn check_at_least(saved_rank: Int, least: Role) {
  if saved_rank < rank(least) { fail calls.forbidden("You aren't allowed to do that.") }
}
