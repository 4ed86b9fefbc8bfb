test "case, articles, spaces, accents and punctuation don't matter" {
  expect is_same("towel", each("Towel", "  a towel ", "THE TOWEL!", "“towel”", "towel?"))
  expect is_same("ice cream", each("icecream", "An ice-cream", "ice\u{a0}cream"))
  expect is_same("piñata", each("pinata", "PIÑATA", "pin\u{303}ata"))
  expect is_same("a bird's nest", each("bird’s nest", "birds nest"))
}

test "other words are different" {
  expect not is_same("towel", each("towels", "bath towel", "trowel", "a", ""))
  expect not is_same("C", "C++")
  expect not is_same("かき", "かぎ")
}

test "only a whole first word is an article" {
  expect not is_same("anthem", "them")
  expect not is_same("theme", "me")
  expect not is_same("vitamin A", "vitamin")
}

test "an answer can be just an article, a mark or an emoji" {
  expect is_same("A", "a") and is_same("A", "an A") and not is_same("a", "the")
  expect is_same("?", " ? ") and not is_same("?", "!")
  expect is_same("🧽", "a 🧽") and not is_same("🧽", "🧻")
}
