// The numbers in the game's rules, which the server enforces and the page explains.

pub const max_members = 12
pub const max_lines = 5

// This is more than any wrong guess can earn.
pub const points_for_answer = 6

// Someone has to be there to vote on each guess.
pub const min_guessers = 2

// The riddler earns this for each line, but only if someone solves the riddle.
pub const riddler_points_per_line = 2

// How long a finished round can be challenged for, and how long a jury has, whatever the pace.
pub const time_to_challenge = 48h
pub const time_to_judge = 24h

// This counts the challenger, so that nothing is upheld on one person's word.
pub const min_jurors = 2

// Once a challenge is upheld, the riddler gets this in place of what the round earned them.
pub const riddler_points_if_upheld = -3

pub const cost_of_failed_challenge = 1
