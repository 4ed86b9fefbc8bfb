// What the server saves, and the rules that every change has to follow. Rows are held in memory,
// and each change is synced to a log on disk before the reply is sent.
part challenge_rules
part circle_rules
part jury_proofs
part name_rules
part round_proofs
part round_rules
part sequence
part word_index

import server/members
import server/private_rows { Private }
import server/saved_state
import server/store
import ../share/text_types { UserName }
import ../share/typed_text { shows_nothing }
import ./access { Member }
import ./challenge { Challenge }
import ./circle { Circle }
import ./docket { Docket }
import ./fair_challenge { ChallengeChange, has_given_up_their_vote }
import ./fair_play { Move }
import ./guess { Guess }
import ./names { is_same }
import ./round { Round }
import ./wording

pub data CircleIndexes { member: store.Index<Text>, invitation: store.Index<Text> }

pub CircleIndexes is store.Indexes<Text, Circle> {
  fn add_keys(edit self, _id: Text, circle: Circle) {
    claim every player: Text {
      @member.has(player) == (old @member.has(player) or circle.has(player))
    }

    for seat in circle.seats { @member.add(seat.player) }

    // An old link mustn't hand the riddles of a circle that everyone has left to a stranger.
    if not circle.seats.is_empty() { @invitation.add_unique(circle.invitation) }
  }
}

// `open` is the id of a circle whose round has an open challenge.
pub data DocketIndexes { open: store.Index<Text> }

pub DocketIndexes is store.Indexes<(Text, Int), Private<Docket>> {
  fn add_keys(edit self, key: (Text, Int), stored: Private<Docket>) {
    if stored.read_for_index(@open).has_open_challenge() { @open.add(key.0) }
  }
}

pub type Dockets = store.Table<(Text, Int), Private<Docket>, store.InMemory, DocketIndexes>

pub type State {
  // By user id. Others are shown these, and never an email address.
  pub names: store.Table<Text, UserName> = store.Table(),
  pub circles: store.Table<Text, Circle, store.InMemory, CircleIndexes> = store.Table(),  // by id

  // By circle, which owns the row, and then by number, counting from 1.
  pub rounds: store.Table<(Text, Int), Private<Round>, store.InMemory, RoundIndexes> =
    store.Table(),

  // By the key of their round. One that hasn't been challenged has no row.
  pub dockets: Dockets = store.Table(),
}

pub State is store.Tables

pub const database = saved_state.Database<State>.new()

// Users sign in with an email address, and their session is in a cookie. The address isn't
// confirmed, so it mustn't be used to decide who someone is. Invitations go by link instead.
pub const store_options: saved_state.Options = saved_state.Options {
  members: members.Options { token_transport: :cookie, names: :emails },
}

pub State is saved_state.Stored {
  keeps_members = true
  keeps_jobs = true

  // This runs after every change, and if a rule is broken, nothing is saved. Each subject's rules
  // are listed at the top of its own part, such as name_rules.stet.
  //
  // To add one, write its test as a method of Change, list it there, and break it in state.tests.
  // `tx.keeps_rule` guards it, and the `proved require` on the next line has `stet prove` show that
  // no route can break it. Don't fold that pair into a helper: a failed proof then doesn't say
  // which rule it's about, and `stet review` doesn't notice if one is removed.
  fn rules(before: State, after: State, edit tx: saved_state.Tx) {
    // A new table won't compile until it's listed here, so that its rules aren't forgotten.
    State { names: _, circles: _, rounds: _, dockets: _ } = after

    change = Change { before, after, player: tx.user_id, now: tx.now }
    keep_name_rules(change, edit tx)
    keep_circle_rules(change, edit tx)
    keep_round_rules(change, edit tx)
    keep_challenge_rules(change, edit tx)

    // The order of rounds, in sequence.stet. `invariants` guards this one.
    if not tx.skips_proof {
      proved require if before.is_valid() { after.is_valid() }
    }
  }

  // This runs after every change too, and on all the rows when a new build starts.
  fn invariants(before: State, after: State, edit checks: saved_state.Checks) {
    in_order =
      after.rounds.all_changes(before.rounds, (key, _, _) => after.is_in_place(key.0, key.1))
    checks.guard_rule("only a circle's newest round is in play", in_order)
  }
}

// One change to what's saved, and who made it.
data Change { before: read State, after: read State, player: Text, now: Moment }
