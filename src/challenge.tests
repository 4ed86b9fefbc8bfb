import ./round { start }

// Bo has challenged line 2 of Ann's riddle.
fn challenged(jury: [Text] = ["bo", "cy", "di"]) -> Challenge {
  Challenge("bo", :line(2), "Towels have no wheels.", jury, start)
}

test "the challenger has to be on the jury, with at least one other" {
  expect challenged(jury: ["cy", "di"]) fails e and e.message.contains("You're sitting out")
  expect challenged(jury: ["bo"]) fails e and e.message.contains("needs a second juror")
  expect challenged(jury: ["di", "bo"]).awaited == ["di"]
}

test "a reason or a reply has from 1 to 140 characters" {
  expect Remark.of("é".repeat(140)) is not none
  expect Remark.of(each("é".repeat(141), "", " \u{a0}")) is none
}

test "it's upheld if more than half agree, and there's no ruling until the last vote" {
  (votes, outcome, agreed): (List<Bool>, Outcome, Int) = each(
    ([true], :upheld, 2),
    ([false], :failed, 1),
    ([true, false], :upheld, 2),
    ([false, false], :failed, 1),
    ([false, false, true], :failed, 2),
    ([true, true, false], :upheld, 3),
    ([true, true, true], :upheld, 4),
  )

  jury: List<Text> = ["bo", "cy", "di", "ed"]
  var challenge = challenged(jury: jury[..=votes.size])
  for i, agrees in votes {
    expect challenge.ruling() is none
    challenge.vote(jury[i + 1], agrees)
  }

  expect challenge.ruling() == Ruling { outcome, agreed, voted: votes.size + 1 }
}

test "each juror votes once, and nobody else does" {
  var challenge = challenged()
  challenge.vote("cy", true)
  expect challenge.vote(each("bo", "cy"), false) fails e and e.message.contains("already in")
  expect challenge.vote(each("ann", "ed"), false) fails e and e.kind is :forbidden
}

test "the riddler replies once, and only while it's open" {
  var challenge = challenged(), ruled = challenged()
  expect challenge.add_reply("bo", "ann", "Sorry.") fails e and e.kind is :forbidden
  challenge.add_reply("ann", "ann", "Mine has.")
  expect challenge.add_reply("ann", "ann", "Really.") fails e
    and e.message.contains("already replied")
  expect challenge.reply == "Mine has."

  for juror in ["cy", "di"] { ruled.excuse(juror) }
  expect ruled.add_reply("ann", "ann", "Wait!") fails e and e.message.contains("had its ruling")
}

test "a juror who goes is off the jury, though a vote that they've handed in counts" {
  var challenge = challenged()
  has_voted = each(true, false)
  if has_voted { challenge.vote("cy", true) }
  challenge.excuse("cy")
  expect challenge.awaited == ["di"]
  challenge.excuse("di")
  expect challenge.ruling()
    == if has_voted {
      Ruling { outcome: :upheld, agreed: 2, voted: 2 }
    } else {
      Ruling { outcome: :lapsed, agreed: 1, voted: 1 }
    }
}

test "after a day, anyone it isn't waiting for can have it counted, and then it's too late to vote" {
  var challenge = challenged()
  challenge.vote("cy", false)
  expect challenge.count_without_the_late("bo", start + 24h - 1ms) fails e
    and e.message == "The jury still has time."
  expect challenge.count_without_the_late("di", start + 24h) fails e
    and e.message.contains("waiting for you")
  challenge.count_without_the_late(each("ann", "bo", "cy", "ed"), start + 24h)
  expect challenge.vote("di", true) fails e and e.message.contains("had its ruling")
  expect challenge.ruling() == Ruling { outcome: :failed, agreed: 1, voted: 2 }
}

test "a challenge doesn't continue one whose words, jury, votes or ruling it has changed" {
  var earlier = challenged()
  earlier.add_reply("ann", "ann", "Mine has.")
  earlier.vote("cy", true)
  edited = each(
    Challenge { ..earlier, challenger: "ed" },
    Challenge { ..earlier, target: :line(1) },
    Challenge { ..earlier, reason: "Never mind." },
    Challenge { ..earlier, made: start - 24h },
    Challenge { ..earlier, reply: none },
    Challenge { ..earlier, awaited: ["di", "ed"] },
    Challenge { ..earlier, votes: [] },
    Challenge { ..earlier, votes: [JurorVote { juror: "cy", agrees: false }] },
    Challenge { ..earlier, votes: earlier.votes + [JurorVote { juror: "ann", agrees: false }] },
  )

  expect earlier.continues(earlier) and not edited.continues(earlier)
  var ruled = copy earlier
  ruled.excuse("di")
  expect ruled.continues(earlier) and not earlier.continues(ruled)
}
