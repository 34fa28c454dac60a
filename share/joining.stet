// Whether people can create their own accounts. If they could, one person could make two and
// confirm their own story, so a coordinator has to invite each of them.
pub const anyone_may_join = false
