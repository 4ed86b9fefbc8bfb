// The store's rules about names. They're about changes, and not about all the rows, since old data
// may have a name that shows nothing, or a circle in which two members have one name.
part of state

fn keep_name_rules(change: Change, edit tx: saved_state.Tx) {
  var kept = tx.keeps_rule("nobody sets someone else's name", change.sets_only_own_name())
  proved require kept

  kept = tx.keeps_rule("a new name shows something", change.gives_visible_names())
  proved require kept

  kept = tx.keeps_rule("nobody joins under a member's name", change.joins_under_free_names())
  proved require kept

  kept = tx.keeps_rule("nobody takes a fellow member's name", change.takes_only_free_names())
  proved require kept
}

fn Change.sets_only_own_name(self) -> Bool {
  @after.names.all_changes(@before.names, (id, _, _) => id == @player)
}

fn Change.gives_visible_names(self) -> Bool {
  @after.names.all_new_values(@before.names, name => name, name => not shows_nothing(name))
    and @after.circles.all_new_values(@before.circles, it => it.name, it => not shows_nothing(it))
}

fn Change.joins_under_free_names(self) -> Bool {
  @after.circles.all_changes(@before.circles, (_, earlier, later) => {
    circle = later else return true
    circle.seats.all(
      seat => earlier?.has(seat.player) == true or not @after.has_namesake(circle, seat.player)
    )
  })
}

fn Change.takes_only_free_names(self) -> Bool {
  @after.names.all_changes(@before.names, (player, earlier, later) => {
    // A new account isn't in any circle yet.
    if earlier is none or are_alike(earlier, later) { return true }
    @after.circles.all_with_key(it => it.member, player).keys().all(id => {
      @after.circles.get(id) is some(circle) and not @after.has_namesake(circle, player)
    })
  })
}

fn State.has_namesake(self, circle: Circle, player: Str) -> Bool {
  circle.seats.any(
    seat => seat.player != player and are_alike(@names.get(seat.player), @names.get(player))
  )
}

fn are_alike(first: UserName?, second: UserName?) -> Bool {
  first is some(one) and second is some(other) and is_same(one, other)
}
