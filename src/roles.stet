// Each account has one role, which is saved as its rank (`user.role`). Only the owner may call an
// export that takes `Staff`.

pub table Role | title: Str {
  mechanic     | "Mechanic"
  counter      | "Counter staff"
  owner        | "Owner"
}

// The gap is for roles that are added later, since a saved rank can't change its meaning.
pub table Role.rank(self) -> Int {
  :mechanic => 0
  :counter  => 1
  :owner    => 5
}

pub fn with_rank(rank: Int) -> Role {
  Role.all.filter(role => role.rank() <= rank).max_by(role => role.rank()) else :mechanic
}

pub type Duty = repairs | customers | accounts

// The person who prices a repair isn't the one who records the customer's yes, unless they own the
// shop.
pub table Role.has(self, duty: Duty) -> Bool {
  :owner    | _          => true
  :mechanic | :repairs   => true
  :counter  | :customers => true
  _         | _          => false
}

// The mutations and `State.rules` both go by these functions, so only this would notice a slip.
pub proof fn duties_follow_the_role(role: Role) {
  claim with_rank(role.rank()) == role
  claim role.has(:repairs) == (role is not :counter)
  claim role.has(:customers) == (role is not :mechanic)
  claim role.has(:accounts) == (role is :owner)
}
