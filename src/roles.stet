// Each account has one role, which is saved as its rank (`user.role`). Foremen and managers are the
// terminal's staff, so an export that takes `Staff` in place of `User` refuses an agent.
import calls

pub type Role = agent | foreman | manager

// The gap is for roles that are added later, since a saved rank can't change its meaning.
pub table Role.rank(self) -> Int {
  :agent   => 0
  :foreman => 1
  :manager => 5
}

pub fn with_rank(rank: Int) -> Role {
  if is_manager(rank) { :manager } else if is_staff(rank) { :foreman } else { :agent }
}

pub fn is_staff(rank: Int) -> Bool { rank >= Role.foreman.rank() }
pub fn is_manager(rank: Int) -> Bool { rank >= Role.manager.rank() }

pub fn check_may_give_roles(rank: Int) {
  if not is_manager(rank) {
    fail calls.forbidden("Only a manager can give someone a role.")
  }
}
