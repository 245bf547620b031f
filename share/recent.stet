// Habits are read from this many of a learner's latest ended attempts, so that old ones can be
// outgrown.
pub const recent_attempts = 20
