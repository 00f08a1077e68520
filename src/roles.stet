// Each account has one role, which is saved as its rank (`user.role`). An export that takes `Staff`
// in place of `User` refuses anyone but a steward.
import server/saved_state { Tx }

// Everyone who joins is a newcomer until a steward lets them in.
pub type Role = newcomer | housemate | steward

// The gap is for roles that are added later, since a saved rank can't change its meaning.
pub table Role.rank(self) -> Int {
  :newcomer  => 0
  :housemate => 1
  :steward   => 5
}

// The other claims say who may do what by these ranks. Whoever joins is given 0.
claim Role.newcomer.rank() == 0 and 0 < Role.housemate.rank() < Role.steward.rank()

pub fn with_rank(rank: Int) -> Role {
  Role.all.filter(role => role.rank() <= rank).max_by(role => role.rank()) else :newcomer
}

// This stays true once their account is closed.
pub fn was_let_in(tx: Tx, id: Str) -> Bool {
  tx.members.get(id) is some(member) and member.role >= Role.housemate.rank()
}
