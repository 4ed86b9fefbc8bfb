// The numbers in the game's rules, which the server enforces and the page explains.

pub const max_members = 12
