// Whether people can create their own accounts. The almanac is the desk's own, so a lead has to
// invite each of them.
pub const anyone_may_join = false
