// Whether people can create their own accounts. Anyone who did would be a mechanic, and see every
// customer, so the owner invites each of them instead.
pub const anyone_may_join = false
