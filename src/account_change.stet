// The latest time that an account was disabled or enabled, as it's saved. The accounts themselves
// have no such date, and a query on State can't read them.
pub type AccountChange = disabled(at: Moment) | enabled(at: Moment)
