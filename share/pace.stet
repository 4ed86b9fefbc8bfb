// How long the players have for each step of a round, before the others may go on without them.
pub table Pace | limit: Duration | title: Str        | detail: Str {
  live         | 3m              | "Right now"       | "3 minutes for each step"
  relaxed      | 24h             | "Over a few days" | "A day for each step"
}
