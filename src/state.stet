// What the server saves, and the rules that every change has to follow. Rows are held in memory,
// and each change is synced to a log on disk before the reply is sent.
part juries
part jury_proofs
part namesakes
part sequence
part word_index

import server/members
import server/private_rows { Private }
import server/saved_state
import server/store
import ../share/text_types { UserName }
import ../share/typed_text { shows_nothing }
import ./challenge { Challenge }
import ./circle { Circle }
import ./docket { Docket }
import ./fair_challenge { ChallengeChange, has_given_up_their_vote }
import ./fair_play { Move }
import ./guess { Guess }
import ./names { is_same }
import ./round { Round }
import ./wording

pub data CircleIndexes { member: store.Index<Text>, invitation: store.Index<Text> }

pub CircleIndexes is store.Indexes<Text, Circle> {
  fn add_keys(edit self, _id: Text, circle: Circle) {
    claim every player: Text {
      @member.has(player) == (old @member.has(player) or circle.has(player))
    }

    for seat in circle.seats { @member.add(seat.player) }

    // An old link mustn't hand the riddles of a circle that everyone has left to a stranger.
    if not circle.seats.is_empty() { @invitation.add_unique(circle.invitation) }
  }
}

// `open` is the id of a circle whose round has an open challenge.
pub data DocketIndexes { open: store.Index<Text> }

pub DocketIndexes is store.Indexes<(Text, Int), Private<Docket>> {
  fn add_keys(edit self, key: (Text, Int), stored: Private<Docket>) {
    if stored.read_for_index(@open).has_open_challenge() { @open.add(key.0) }
  }
}

pub type Dockets = store.Table<(Text, Int), Private<Docket>, store.InMemory, DocketIndexes>

pub type State {
  // By user id. Others are shown these, and never an email address.
  pub names: store.Table<Text, UserName> = store.Table(),
  pub circles: store.Table<Text, Circle, store.InMemory, CircleIndexes> = store.Table(),  // by id

  // By circle, which owns the row, and then by number, counting from 1.
  pub rounds: store.Table<(Text, Int), Private<Round>, store.InMemory, RoundIndexes> =
    store.Table(),

  // By the key of their round. One that hasn't been challenged has no row.
  pub dockets: Dockets = store.Table(),
}

pub State is store.Tables

pub const database = saved_state.Database<State>.new()

// Users sign in with an email address, and their session is in a cookie. The address isn't
// confirmed, so it mustn't be used to decide who someone is. Invitations go by link instead.
pub const store_options: saved_state.Options = saved_state.Options {
  members: members.Options { token_transport: :cookie, names: :emails },
}

pub State is saved_state.Stored {
  keeps_members = true
  keeps_jobs = true

  // This runs after every change, and if a rule is broken, nothing is saved. `stet prove` also
  // shows that no mutation can break one that's followed by `proved require`.
  fn rules(before: State, after: State, edit tx: saved_state.Tx) {
    State { names, circles, rounds, dockets } = after

    only_own_name = names.all_changes(before.names, (id, _, _) => id == tx.user_id)
    kept_only_own_name = tx.keeps_rule("nobody sets someone else's name", only_own_name)
    proved require kept_only_own_name

    are_visible = names.all_new_values(before.names, name => name, name => not shows_nothing(name))
      and circles.all_new_values(before.circles, it => it.name, name => not shows_nothing(name))
    kept_are_visible = tx.keeps_rule("a new name shows something", are_visible)
    proved require kept_are_visible

    joins_freely = circles.all_changes(before.circles, (_, earlier, later) => {
      has_the_others(earlier, later, tx.user_id)
    })

    kept_joins_freely = tx.keeps_rule("nobody is put in a circle by someone else", joins_freely)
    proved require kept_joins_freely

    joins_apart = joins_under_free_names(before, after)
    kept_joins_apart = tx.keeps_rule("nobody joins under a member's name", joins_apart)
    proved require kept_joins_apart

    stays_apart = changes_to_free_names(before, after)
    kept_stays_apart = tx.keeps_rule("nobody takes a fellow member's name", stays_apart)
    proved require kept_stays_apart

    host_removes = circles.all_changes(before.circles, (_, earlier, later) => {
      earlier?.is_host(tx.user_id) == true or has_the_others(later, earlier, tx.user_id)
    })

    kept_host_removes = tx.keeps_rule("only the host removes someone else", host_removes)
    proved require kept_host_removes

    keeps_host = circles.all_changes(before.circles, (_, earlier, later) => {
      host = earlier?.seats.first()?.player else return true
      later?.has(host) != true or later?.is_host(host) == true
    })

    kept_keeps_host = tx.keeps_rule("a host stays the host until they leave", keeps_host)
    proved require kept_keeps_host

    // This counts someone who joins or leaves in the same change.
    members_play = rounds.all_changes(before.rounds, (key, _, _) => {
      before.circles.get(key.0)?.has(tx.user_id) == true
        or circles.get(key.0)?.has(tx.user_id) == true
    })

    kept_members_play = tx.keeps_rule("only a circle's members play in it", members_play)
    proved require kept_members_play

    never_edited = rounds.all_changes(before.rounds, (_, earlier, later) => {
      stored = earlier else return true
      reader = private_rows.read_as(stored.owner)
      stored.read(reader) is some(was) and later?.read(reader)?.continues(was) == true
    })

    kept_never_edited =
      tx.keeps_rule("the answer, the lines and the guesses are never edited", never_edited)
    proved require kept_never_edited

    by_riddler = all_moves(before, after, move => move.leaves_the_riddle_to_its_riddler(tx.user_id))
    kept_by_riddler = tx.keeps_rule("only the riddler posts a line or accepts a guess", by_riddler)
    proved require kept_by_riddler

    ends_fairly = all_moves(before, after, move => move.ends_fairly(tx.user_id, tx.now))
    kept_ends_fairly =
      tx.keeps_rule("only the riddler, or their absence, ends a round early", ends_fairly)
    proved require kept_ends_fairly

    has_riddler = all_moves(before, after, move => move.ends_without_its_riddler())
    kept_has_riddler = tx.keeps_rule("only a vote goes on without the riddler", has_riddler)
    proved require kept_has_riddler

    in_own_name = all_moves(before, after, move => move.speaks_only_for(tx.user_id))
    kept_in_own_name = tx.keeps_rule("nobody guesses or votes for someone else", in_own_name)
    proved require kept_in_own_name

    waits_for_all = all_moves(before, after, move => move.waits_for_all_who_play())
    kept_waits_for_all = tx.keeps_rule("nobody who is playing is left out of a line", waits_for_all)
    proved require kept_waits_for_all

    drops_fairly = all_moves(before, after, move => move.drops_only_the_absent(tx.user_id, tx.now))
    kept_drops_fairly =
      tx.keeps_rule("a guesser is only dropped if they go or are late", drops_fairly)
    proved require kept_drops_fairly

    full_time = all_moves(before, after, move => move.gives_full_time(tx.now))
    kept_full_time = tx.keeps_rule("each step gets its full time", full_time)
    proved require kept_full_time

    own_choice = judges_by_own_choice(before, after, tx.user_id)
    kept_own_choice = tx.keeps_rule("only a member decides whether they're on juries", own_choice)
    proved require kept_own_choice

    members_judge = dockets.all_changes(before.dockets, (key, _, _) => {
      before.circles.get(key.0)?.has(tx.user_id) == true
    })

    kept_members_judge =
      tx.keeps_rule("only a circle's members touch its challenges", members_judge)
    proved require kept_members_judge

    is_final = challenges_continue(before, after)
    tx.guard_rule("a challenge and its ruling are never edited", is_final)

    in_time = all_challenge_changes(before, after, change => change.is_in_time(tx.now))
    tx.guard_rule("a round is only challenged for two days after it ends", in_time)

    fair_jury = all_challenge_changes(before, after, change => change.has_a_fair_jury())
    tx.guard_rule("a jury is all who may judge and have no stake", fair_jury)

    own_word = all_challenge_changes(before, after, change => change.speaks_only_for(tx.user_id))
    tx.guard_rule("nobody challenges, replies or judges for someone else", own_word)

    keeps_jurors = all_challenge_changes(
      before,
      after,
      change => change.drops_only_those_who_go(tx.user_id, tx.now),
    )
    tx.guard_rule("a juror is only dropped if they go or are late", keeps_jurors)

    excused = leavers_are_excused(before, after, tx.user_id)
    tx.guard_rule("no jury waits for someone who has gone", excused)

    // These say what the six rules above do, in the form that the routes claim it.
    if not tx.skips_proof {
      proved require treats_dockets_fairly(before.dockets, after, tx.user_id, tx.now)
      proved require every id: Text, juror: Text {
        if goes(before.circles.row(id), circles.row(id), juror, tx.user_id) {
          after.is_off_every_jury(id, juror)
        }
      }
    }

    // `invariants` checks this one.
    if not tx.skips_proof {
      proved require if before.is_valid() { after.is_valid() }
    }
  }

  // This runs after every change too, and on all the rows when a new build starts.
  fn invariants(before: State, after: State, edit checks: saved_state.Checks) {
    in_order =
      after.rounds.all_changes(before.rounds, (key, _, _) => after.is_in_place(key.0, key.1))
    checks.guard_rule("only a circle's newest round is in play", in_order)
  }
}

// Whether `rule` is true of each round that was started or changed.
fn all_moves(before: State, after: State, rule: fn(Move) -> Bool) -> Bool {
  after.rounds.all_changes(before.rounds, (key, earlier, later) => {
    reader = private_rows.read_as(key.0)
    circle = after.circles.get(key.0) else return false
    round = later?.read(reader) else return false
    rule(Move { circle, earlier: earlier?.read(reader), later: round })
  })
}

// Whether everyone in `source`, apart from `player`, is in `target` too.
fn has_the_others(target: Circle?, source: Circle?, player: Str) -> Bool {
  circle = source else return true
  circle.seats.all(seat => seat.player == player or target?.has(seat.player) == true)
}
