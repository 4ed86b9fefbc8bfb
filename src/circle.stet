// A circle is a group of friends who play together.
import calls
import unicode
import ../share/game { max_members }

pub type CircleName = Text
  where not unicode.trim(it).is_empty() and it.char_count() <= 40,
    "Enter a name of up to 40 characters."

// A member who isn't playing can watch, and nobody waits for them.
pub data Seat { player: Text, is_playing: Bool = true }

// The seats are in the order that people joined.
pub data Circle { name: CircleName, invitation: Text, seats: List<Seat> }
  where seats.size <= max_members

pub fn Circle.has(self, player: Str) -> Bool { @seats.any(seat => seat.player == player) }

// The host is whoever has been in the circle longest.
pub fn Circle.is_host(self, player: Str) -> Bool { @seats.first()?.player == player }

pub fn Circle.playing(self) -> List<Text> {
  @seats.filter(seat => seat.is_playing).map(seat => seat.player)
}

pub fn Circle.add(edit self, player: Str) {
  if @has(player) { return }
  if @seats.size >= max_members {
    fail calls.invalid("This circle is full. It already has {max_members} members.")
  }

  @seats.push(Seat { player })
}

pub fn Circle.remove(edit self, player: Str) { @seats.retain(seat => seat.player != player) }

pub fn Circle.set_playing(edit self, player: Str, is_playing: Bool) {
  for edit seat in @seats {
    if seat.player == player { seat.is_playing = is_playing }
  }
}
