// The store's rules about who is in a circle.
part of state

fn keep_circle_rules(change: Change, edit tx: saved_state.Tx) {
  var kept = tx.keeps_rule("nobody is put in a circle by someone else", change.seats_nobody_else())
  proved require kept

  kept = tx.keeps_rule("only the host removes someone else", change.removes_only_as_host())
  proved require kept

  kept = tx.keeps_rule("a host stays the host until they leave", change.keeps_hosts())
  proved require kept
}

fn Change.seats_nobody_else(self) -> Bool {
  @after.circles.all_changes(@before.circles, (_, earlier, later) => {
    has_the_others(earlier, later, @player)
  })
}

fn Change.removes_only_as_host(self) -> Bool {
  @after.circles.all_changes(@before.circles, (_, earlier, later) => {
    earlier?.is_host(@player) == true or has_the_others(later, earlier, @player)
  })
}

fn Change.keeps_hosts(self) -> Bool {
  @after.circles.all_changes(@before.circles, (_, earlier, later) => {
    host = earlier?.seats.first()?.player else return true
    later?.has(host) != true or later?.is_host(host) == true
  })
}

// Whether everyone in `source`, apart from `player`, is in `target` too.
fn has_the_others(target: Circle?, source: Circle?, player: Str) -> Bool {
  circle = source else return true
  circle.seats.all(seat => seat.player == player or target?.has(seat.player) == true)
}
