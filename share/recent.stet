// Habits are read from this many of a learner's latest ended attempts that took or missed a
// shortcut, so that old ones can be outgrown.
pub const recent_attempts = 20
