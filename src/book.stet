// The riddle book has a circle's finished riddles.
import server/backend { User }
import ./access
import ./account
import ./round { Round }
import ./state { State }

// The wrong guess that fitted the most lines.
pub data Decoy { text: Text, author: Text, points: Int }

pub data Entry {
  key number: Int,
  riddler: Text,
  lines: List<Text>,
  answer: Text,
  is_solved: Bool,
  ended: Moment,
  decoy: Decoy?,
}

// `older` is what to pass as `before` for the next page, if there is one.
pub data BookPage { entries: List<Entry>, older: Int? }

const page_size = 12

// The newest comes first.
export query page(user: User, db: State, circle_id: Text, before: Int?) -> BookPage {
  member = access.member(db, user, circle_id)
  past_newest = access.finished_count(db, member) + 1
  end = (before else past_newest).clamp(1, past_newest)
  first = max(1, end - page_size)

  var entries = List<Entry>()
  for number in reverse first..end {
    entries.push(entry(db, member.id, number, access.round(db, member, number)))
  }

  BookPage { entries, older: if first > 1 { first } else { none } }
}

fn entry(db: State, viewer: Str, number: Int, round: Round) -> Entry {
  proved require if db.is_valid() { round.stage.is_over() }

  Entry {
    number,
    riddler: account.name_of(db, round.riddler),
    lines: round.lines.map(line => Text(line)),
    answer: round.answer_for(viewer) else panic("only the newest round can be in play"),
    is_solved: round.stage == :solved,
    ended: round.since,
    decoy: decoy(db, round),
  }
}

fn decoy(db: State, round: Round) -> Decoy? {
  scoring = round.guesses.filter(guess => guess.verdict == :wrong and guess.points() > 0)
  best = try scoring.min_by(guess => -guess.points())
  Decoy { text: best.text, author: account.name_of(db, best.author), points: best.points() }
}
