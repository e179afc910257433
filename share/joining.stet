// Whether people can create their own accounts. They can't, or a stranger could tie up the camps.
// `join` in src/account.stet claims that too.
pub const anyone_may_join = false
