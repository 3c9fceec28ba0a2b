// Whether people can create their own accounts. Wording may be unreleased, so they need an
// invitation.
pub const anyone_may_join = false
