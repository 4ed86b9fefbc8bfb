// The riddle book has a circle's finished riddles.
import server/backend { User }
import ../share/typed_text { shown }
import ./access
import ./account
import ./docket { Docket }
import ./round { Round }
import ./state { State }

// The wrong guess that fitted the most lines.
pub data Decoy { text: Text, author: Text, points: Int }

pub data Entry {
  key number: Int,
  riddler: Text,
  lines: List<Text>,
  untrue_lines: List<Int>,
  answer: Text,
  is_solved: Bool,
  is_near_miss_overturned: Bool,
  riddler_points: Int,
  ended: Moment,
  decoy: Decoy?,
}

// `older` is what to pass as `before` for the next page, if there is one.
pub data BookPage { entries: List<Entry>, older: Int? }

const page_size = 12

// The newest comes first.
export query page(user: User, db: State, circle_id: Text, before: Int?) -> BookPage {
  member = access.member(db, user, circle_id)
  past_newest = access.finished_count(db, member) + 1
  end = (before else past_newest).clamp(1, past_newest)
  first = max(1, end - page_size)

  var entries = List<Entry>()
  for number in reverse first..end {
    (round, docket) = (access.round(db, member, number), access.docket(db, member, number))
    entries.push(entry(db, member.id, number, round, docket))
  }

  BookPage { entries, older: if first > 1 { first } else { none } }
}

fn entry(db: State, viewer: Str, number: Int, round: Round, docket: Docket) -> Entry {
  proved require if db.is_valid() { round.stage.is_over() }

  Entry {
    number,
    riddler: account.name_of(db, round.riddler),
    lines: round.lines.map(line => shown(line)),
    untrue_lines: docket.untrue_lines(round),
    answer: shown(round.answer_for(viewer) else panic("only the newest round can be in play")),
    is_solved: round.stage == :solved and not docket.has_upheld(:near_miss),
    is_near_miss_overturned: docket.has_upheld(:near_miss),
    riddler_points: docket.riddler_points(round),
    ended: round.since,
    decoy: decoy(db, round, docket),
  }
}

fn decoy(db: State, round: Round, docket: Docket) -> Decoy? {
  scoring =
    round.guesses.filter(guess => docket.counts_as_wrong(guess) and docket.points_for(guess) > 0)
  best = try scoring.min_by(guess => -docket.points_for(guess))
  Decoy {
    text: shown(best.text),
    author: account.name_of(db, best.author),
    points: docket.points_for(best),
  }
}
