// The numbers in the game's rules, which the server enforces and the page explains.

pub const max_members = 12
pub const max_lines = 5

// This is more than any wrong guess can earn.
pub const points_for_answer = 6

// Someone has to be there to vote on each guess.
pub const min_guessers = 2

// The riddler earns this for each line, but only if someone solves the riddle.
pub const riddler_points_per_line = 2
