// Each account has one role, which is saved as its rank (`user.role`). An export that takes `Staff`
// in place of `User` refuses anyone whose rank is below a manager's.
import calls

pub type Role = leader | manager | admin

// Accounts are saved with these numbers, so none can change its meaning.
pub table Role.rank(self) -> Int {
  :leader  => 0
  :manager => 1
  :admin   => 5
}

pub fn with_rank(rank: Int) -> Role {
  Role.all.filter(role => role.rank() <= rank).max_by(role => role.rank()) else :leader
}

// The lowest role that may invite someone to this one.
pub table Role.lowest_sender(self) -> Role {
  :leader            => :manager
  :manager or :admin => :admin
}

pub fn may_invite(sender_rank: Int, invitee_rank: Int) -> Bool {
  sender_rank >= with_rank(invitee_rank).lowest_sender().rank()
}

pub fn check_at_least(rank: Int, least: Role) {
  if rank < least.rank() { fail calls.forbidden("You aren't allowed to do that.") }
}
