// Each account has one role, which is saved as its rank (`user.role`). Whoever joins by themselves
// starts at rank 0, and waits there for a director to let them in.
pub type Role = waiting | crew | director

// The gap is for roles that are added later, since a saved rank can't change its meaning.
pub table Role.rank(self) -> Int {
  :waiting  => 0
  :crew     => 1
  :director => 5
}

pub fn with_rank(rank: Int) -> Role {
  if is_director(rank) { :director } else if is_crew(rank) { :crew } else { :waiting }
}

// A director is one of the crew too.
pub fn is_crew(rank: Int) -> Bool { rank >= Role.crew.rank() }

pub fn is_director(rank: Int) -> Bool { rank >= Role.director.rank() }
