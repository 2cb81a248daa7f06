// Each account has one role, which is saved as its rank (`user.role`). An export that takes `Staff`
// in place of `User` refuses anyone whose rank is below the staff's.
import calls

// An inspector works for a customer, and the others work in the lab.
pub type Role = inspector | technician | manager

// The gap is for roles that you add later, since a saved rank can't change its meaning.
pub table Role.rank(self) -> Int {
  :inspector  => 0
  :technician => 1
  :manager    => 5
}

pub fn with_rank(rank: Int) -> Role {
  Role.all.filter(role => role.rank() <= rank).max_by(role => role.rank()) else :inspector
}

pub fn is_lab(rank: Int) -> Bool { rank >= Role.technician.rank() }
pub fn is_manager(rank: Int) -> Bool { rank >= Role.manager.rank() }

// The rules and the code both call those two, so only these claims would notice a mistake in them.
claim every role: Role { is_lab(role.rank()) == (role != :inspector) }
claim every role: Role { is_manager(role.rank()) == (role == :manager) }

pub fn check_is_manager(rank: Int) {
  if not is_manager(rank) { fail calls.forbidden("Only a manager can do that.") }
}
