import ../share/typed_text { all_with }

test "case, articles, spaces, accents and punctuation don't matter" {
  expect is_same("towel", each("Towel", "  a towel ", "THE TOWEL!", "“towel”", "towel?"))
  expect is_same("ice cream", each("icecream", "An ice-cream", "ice\u{a0}cream"))
  expect is_same("piñata", each("pinata", "PIÑATA", "pin\u{303}ata"))
  expect is_same("a bird's nest", each("bird’s nest", "birds nest"))
}

test "other words are different" {
  expect not is_same("towel", each("towels", "bath towel", "trowel", "a", ""))
  expect not is_same("C", "C++")
  expect not is_same("かき", "かぎ")
}

test "only a whole first word is an article" {
  expect not is_same("anthem", "them")
  expect not is_same("theme", "me")
  expect not is_same("vitamin A", "vitamin")
}

test "an answer can be just an article, a mark or an emoji" {
  expect is_same("A", "a") and is_same("A", "an A") and not is_same("a", "the")
  expect is_same("?", " ? ") and not is_same("?", "!")
  expect is_same("🧽", "a 🧽") and not is_same("🧽", "🧻")
}

test "no language's stops, dashes, quotes or brackets matter, wherever they are" {
  for mark in all_with(each("Terminal_Punctuation", "Quotation_Mark", "Pd", "Ps", "Pe")) {
    for typed in ["{mark}ice cream", "ice{mark}cream", "ice {mark} cream", "ice cream{mark}"] {
      expect is_same("ice cream", typed)
    }
  }
}

// What keyboards have for an apostrophe, and what languages write one as. Unicode calls most of
// these letters or symbols. The last three are the Greek one with an accent on it.
const apostrophes = "'’‘‛＇´`\u{ff40}′\u{2035}ʹʻʼʽʾʿˈˊ\u{02cb}ꞌꞋ΄᾽᾿\u{55a}\u{5f3}\u{1fef}\u{1ffd}\u{1fcd}\u{1fce}\u{1fcf}"

test "no apostrophe or middle dot matters, wherever it is, and nor does Hebrew's quote" {
  for mark in "{apostrophes}·・･\u{5f4}".chars {
    for typed in ["{mark}ice cream", "ice{mark}cream", "ice {mark} cream", "ice cream{mark}"] {
      expect is_same("ice cream", typed)
    }
  }
}

// Each plain letter, and then those that Unicode names as it with a stroke or a bar. Eth is here
// too, since its capital is a D with a stroke.
const letter_families: List<Text> = [
  "aⱥ", "bƀ", "cȼꞓ", "dđꟈð", "eɇꬳ", "fꞙ", "gǥꞡ", "hħ", "iɨ", "jɉɟ", "kꝁꝃꝅꞣ", "lłƚⱡꝉ", "nꞥ", "oøɵꝋ",
  "pᵽꝑ", "qꝗꝙ", "rɍꞧ", "sꞩꟊ", "tŧⱦ", "uʉꞹ", "vꝟ", "yɏ", "zƶ",
]

test "a letter with a stroke is that letter, in either case, and is no other" {
  for family in letter_families {
    for letter in family.chars {
      for plain in "abcdefghijklmnopqrstuvwxyz".chars {
        for typed in [letter, unicode.upper_char(letter)] {
          expect is_same("x{typed}x", "x{plain}x") == family.starts_with("{plain}")
        }
      }
    }
  }
}

test "every Latin letter matches its own capital, and dotted and dotless i are one letter" {
  for letter in all_with("Latin") { expect is_same("x{letter}x", unicode.upper("x{letter}x")) }
  expect is_same(each("ılık", "ILIK", "ilik", "İLİK"), each("ılık", "ILIK", "ilik", "İLİK"))
}

test "nothing that's invisible matters, unless it makes one flag into another" {
  for hidden in all_with("Default_Ignorable_Code_Point") {
    if hidden is '\u{e0020}'..='\u{e007f}' { continue }
    expect is_same("a towel", "{hidden}a{hidden} tow{hidden}el") and is_same("?", "?{hidden}")
  }

  expect not is_same(
    "🏴\u{e0067}\u{e0062}\u{e0065}\u{e006e}\u{e0067}\u{e007f}",
    "🏴\u{e0067}\u{e0062}\u{e0073}\u{e0063}\u{e0074}\u{e007f}",
  )
}

test "a digit, a symbol, or a mark that stands for a word matters, unless it's an apostrophe" {
  for c in all_with("N") + all_with("S") + "#%&*/@".chars.list() {
    expect is_same("C", "C{c}") == apostrophes.contains("{c}")
  }
}

// ## Numbers

// From -12.0 to 12.0 by tenths, each as its value and one of the ways that people write it.
fn numerals(minus: Str, point: Str) -> List<(Int, Text)> {
  var all = List<(Int, Text)>()
  for tenths in -120..=120 {
    (whole, tenth) = (tenths.abs() / 10, tenths.abs() % 10)
    sign = if tenths < 0 { minus } else { "" }
    all.push((tenths, if tenth == 0 { "{sign}{whole}" } else { "{sign}{whole}{point}{tenth}" }))
  }

  all
}

test "two numbers are the same just when they're equal, however they're written" {
  (before, after) = each(("", ""), ("the ", " degrees"), ("(", ")."))
  typed_numerals = numerals(each("-", "–", "−"), each(".", ","))
  for (value, answer) in numerals("-", ".") {
    for (typed_value, typed) in typed_numerals {
      expect is_same("{before}{answer}{after}", "{before}{typed}{after}") == (value == typed_value)
    }
  }
}

// Rewrites the digits 0 to 9 in `text`.
fn in_digits(digits: [Char], text: Str) -> Text {
  var written = ""
  for c in text.chars {
    written.push_char(if c.to_digit(10) is some(n) { digits[n] } else { c })
  }

  written
}

test "in every script's digits, and however its marks are typed, a number matches only itself" {
  // Each list has the ways to write one number.
  numbers: List<List<Text>> = [
    ["15", "15.", "(15)"],
    ["-15", "‐15", "‑15", "‒15", "–15", "−15", "－15", "﹣15"],
    [
      "1.5",
      "1,5",
      "1．5",
      "1﹒5",
      "1·5",
      "1\u{66b}5",
      "1・5",
      "1･5",
      "1。5",
      "1｡5",
      "1\u{6d4}5",
      "1，5",
      "1﹐5",
      "1\u{60c}5",
    ],
    ["-1.5", "－1．5"],
    ["1:5", "1：5", "1﹕5"],
    [".15", "．15", "·15"],
    ["-.15", "－．15"],
    ["1500", "1,500", "1，500"],
    ["1.500", "1·500"],
  ]

  for digits in all_with("Nd").chunks(10) {
    for i, ways in numbers {
      for j, others in numbers {
        for way in ways {
          expect is_same(in_digits(digits, way), in_digits(digits, others[0])) == (i == j)
        }
      }
    }
  }
}

test "beside any currency sign, an amount matches only itself" {
  forms = each(
    ["$15", "-$15", "$1.5", "-$1.5", "$.15", "-$.15"],
    ["$ 15", "−$ 15", "$ 1,5", "－$ 1,5", "$ .15", "-$ .15"],
    ["US$15", "-US$15", "US$1.5", "-US$1.5", "US$.15", "-US$.15"],
    ["$15", "$-15", "$1.5", "$-1.5", "$.15", "$-.15"],
    ["15$", "-15$", "1.5$", "-1.5$", ".15$", "-.15$"],
  )

  for sign in all_with("Sc") {
    amounts = forms.map(form => form.replace("$", "{sign}"))
    for first in amounts {
      for second in amounts {
        expect is_same("only {first}!", "only {second}") == (first == second)
      }
    }
  }
}

test "a mark beside a digit only matters if it changes the number" {
  expect is_same("1,000,000", "1000000") and is_same("42", each("42.", "…42", "...42", "“42”!"))
  expect is_same("Catch-22", each("catch 22", "Catch - 22")) and is_same("No.1", "no 1")
  expect is_same("7-11", "7 11") and is_same("£5-£10", "£5 £10") and is_same("-$", "$")
  expect not is_same("10:30", "1030") and not is_same("-.5", each(".5", "-5"))
}
