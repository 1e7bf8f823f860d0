// Each account has one role, which is saved as its rank (`user.role`). A higher rank doesn't
// include a lower one's powers, so a registrar can't consent in a dispatcher's place.

pub type Role = developer | dispatcher | registrar

// The gap is for roles that are added later, since a saved rank can't change its meaning.
pub table Role.rank(self) -> Int {
  :developer  => 0
  :dispatcher => 1
  :registrar  => 5
}

pub fn with_rank(rank: Int) -> Role {
  claim every role: Role {
    if role.rank() == rank { result == role }
  }

  if rank == Role.registrar.rank() { return :registrar }
  if rank == Role.dispatcher.rank() { :dispatcher } else { :developer }
}
