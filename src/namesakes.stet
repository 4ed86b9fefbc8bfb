// No change gives two members of a circle one name. These are rules about changes, and not about
// all the rows, since a circle that an earlier build saved may have two already.
part of state

fn joins_under_free_names(before: State, after: State) -> Bool {
  after.circles.all_changes(before.circles, (_, earlier, later) => {
    circle = later else return true
    circle.seats.all(
      seat => earlier?.has(seat.player) == true or not after.has_namesake(circle, seat.player)
    )
  })
}

fn changes_to_free_names(before: State, after: State) -> Bool {
  after.names.all_changes(before.names, (player, earlier, later) => {
    // A new account isn't in any circle yet.
    if earlier is none or are_alike(earlier, later) { return true }
    after.circles.all_with_key(it => it.member, player).keys().all(id => {
      after.circles.get(id) is some(circle) and not after.has_namesake(circle, player)
    })
  })
}

fn State.has_namesake(self, circle: Circle, player: Str) -> Bool {
  circle.seats.any(
    seat => seat.player != player and are_alike(@names.get(seat.player), @names.get(player))
  )
}

fn are_alike(first: UserName?, second: UserName?) -> Bool {
  first is some(one) and second is some(other) and is_same(one, other)
}
