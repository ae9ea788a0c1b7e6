// Whether people can create their own accounts. Here everyone comes through an intermediary.
pub const anyone_may_join = false
