// A circle is a group of friends who play together.
import calls
import server/store
import ../share/game { max_members }
import ../share/text_types { CircleName }

// A member who isn't playing can watch, and no round waits for them. They chose that, unless
// `was_made_to_sit_out` says that the others went on without them.
pub data Seat { player: Text, is_playing: Bool = true, was_made_to_sit_out: Bool = false }

// Saved circles have the field under its first name.
pub Seat is store.Row { was_made_to_sit_out as "is_left_behind" }

pub fn Seat.may_judge(self) -> Bool { @is_playing or @was_made_to_sit_out }

// The seats are in the order that people joined.
pub data Circle { name: CircleName, invitation: Text, seats: List<Seat> }
  where seats.size <= max_members

pub fn Circle.has(self, player: Str) -> Bool { @seats.any(seat => seat.player == player) }

// The host is whoever has been in the circle longest.
pub fn Circle.is_host(self, player: Str) -> Bool { @seats.first()?.player == player }

pub fn Circle.is_playing(self, player: Str) -> Bool {
  @seats.any(seat => seat.player == player and seat.is_playing)
}

pub fn Circle.playing(self) -> List<Text> {
  claim every player: Text { result.has(player) == @is_playing(player) }
  claim every seat in @seats {
    if seat.is_playing { result.has(seat.player) }
  }

  @seats.filter(seat => seat.is_playing).map(seat => seat.player)
}

// Whether new juries have this member on them, unless they have a stake.
pub fn Circle.may_judge(self, player: Str) -> Bool {
  @seats.any(seat => seat.player == player and seat.may_judge())
}

pub fn Circle.jury_pool(self) -> List<Text> {
  claim every player: Text { result.has(player) == @may_judge(player) }
  claim every seat in @seats {
    if seat.may_judge() { result.has(seat.player) }
  }

  @seats.filter(seat => seat.may_judge()).map(seat => seat.player)
}

pub fn Circle.add(edit self, player: Str) {
  if @has(player) { return }
  if @seats.size >= max_members {
    fail calls.invalid("This circle is full. It already has {max_members} members.")
  }

  @seats.push(Seat { player })
}

pub fn Circle.remove(edit self, player: Str) {
  // Everyone else keeps their seat.
  claim every other: Text { @has(other) == (old @has(other) and other != player) }
  claim every seat in @seats { (old @seats).has(seat) and seat.player != player }
  claim if (old @seats).first() is some(host) and host.player != player { @is_host(host.player) }

  @seats.retain(seat => seat.player != player)
}

// This is a player's own choice.
pub fn Circle.set_playing(edit self, player: Str, is_playing: Bool) {
  // No other seat changes.
  claim @seats.size == old @seats.size
  claim every i, seat in old @seats {
    @seats[i]
      == if seat.player == player {
        Seat { ..seat, is_playing, was_made_to_sit_out: false }
      } else {
        seat
      }
  }

  for edit seat in @seats {
    if seat.player == player {
      seat = Seat { ..seat, is_playing, was_made_to_sit_out: false }
    }
  }
}

// For players whom the others have gone on without.
pub fn Circle.make_sit_out(edit self, players: [Text]) {
  // No other seat changes, and nor does who may judge.
  claim @seats.size == old @seats.size
  claim every i, was in old @seats {
    @seats[i].player == was.player
      and @seats[i].is_playing == (was.is_playing and not players.has(was.player))
      and @seats[i].may_judge() == was.may_judge()
      and (players.has(was.player) or @seats[i] == was)
  }

  claim every player: Text {
    @has(player) == old @has(player) and @may_judge(player) == old @may_judge(player)
  }

  for edit seat in @seats {
    if seat.is_playing and players.has(seat.player) {
      seat.is_playing = false
      seat.was_made_to_sit_out = true
    }
  }
}
