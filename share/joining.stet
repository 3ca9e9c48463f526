// Whether people can create their own accounts. Here they can't: a painter asks each relative.
pub const anyone_may_join = false
