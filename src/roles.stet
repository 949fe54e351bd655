// Each account has one role, which is saved as its rank (`user.role`). An export that takes `Staff`
// in place of `User` refuses anyone whose rank is below an editor's.
import calls

pub type Role = volunteer | editor | admin

// Accounts are saved with these numbers, so they mustn't change. Those in between aren't used.
pub table Role.rank(self) -> Int {
  :volunteer => 0
  :editor    => 1
  :admin     => 5
}

pub fn with_rank(rank: Int) -> Role {
  Role.all.filter(role => role.rank() <= rank).max_by(role => role.rank()) else :volunteer
}

pub fn check_at_least(rank: Int, least: Role) {
  if rank < least.rank() { fail calls.forbidden("You aren't allowed to do that.") }
}
