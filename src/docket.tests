import ./round { all_guess, friends, half_accepted, start, towel }

test "a round can be challenged until just before 48 hours from its end" {
  var round = towel(), docket = Docket {}
  all_guess(edit round, ["", "", ""])
  ended = start + 72h
  round.reveal_answer("ann", ended)
  expect docket.add(round, "bo", :line(1), "It doesn't.", friends, ended + 48h) fails e
    and e.message.contains("for two days")
  docket.add(round, "bo", :line(1), "It doesn't.", friends, ended + 48h - 1ms)
  expect docket.has_open_challenge()
}

test "someone who made the near miss isn't on its jury, even if only a friend's row was accepted" {
  var docket = Docket {}
  docket.add(
    half_accepted(),
    "di",
    :near_miss,
    "It's no mop.",
    ["ann", "bo", "cy", "di", "ed"],
    start,
  )
  expect docket.challenges[0].awaited == ["ed"]
}
