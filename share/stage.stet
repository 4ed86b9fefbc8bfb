// Each line of a riddle goes through the first three stages, and `riddling` is the riddler's turn.
// The others are the ways that a round can end.
pub type Stage = guessing | voting | riddling | solved | stumped | called_off

pub fn Stage.is_over(self) -> Bool { self is :solved | :stumped | :called_off }

pub fn Stage.is_unsolved(self) -> Bool { self is :stumped | :called_off }
