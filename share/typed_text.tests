import unicode

// Every character that has a Unicode property, or is in a category.
pub fn all_with(property: Str) -> List<Char> {
  ranges = unicode.property_ranges(property) else panic("Unicode has {property}")
  var found = List<Char>()
  for range in ranges.chunks(2) {
    for code in range[0]..=range[1] { found.push(Char.of(u32(code)) else never) }
  }

  found
}

test "no direction control is shown, and no paragraph ends inside an isolate" {
  for c in all_with("Bidi_Control") { expect shown("{c}o{c}B{c}") == "oB" }
  expect shown("א{each("\n", "\r", "\u{85}", "\u{2029}", " \u{1c}")}ב") == "\u{2068}א ב\u{2069}"
}

test "right-to-left text is set apart, and is otherwise as it was typed" {
  for c in all_with(each("Hebrew", "Arabic", "Syriac", "Thaana", "Nko", "Adlam", "Phoenician")) {
    if c != '\u{61c}' {
      expect shown("{c}\u{200c}?") == "\u{2068}{c}\u{200c}?\u{2069}"
    }
  }
}

test "other text is shown as it was typed" {
  typed = each("Bo", " Zoé  K. ", "毛巾", "👩\u{200d}🚀", "❤\u{fe0f}", "\u{200b}")
  expect shown(typed) == typed
}

test "spaces, controls and whatever Unicode says is invisible show nothing, until a letter joins them" {
  for c in all_with(each("White_Space", "Cc", "Default_Ignorable_Code_Point"))
      + ['\u{2800}', '\u{fffc}'] {
    expect shows_nothing("{c} {c}\u{200b}") and not shows_nothing("{c}a{c}")
  }
}

test "any other digit, mark or emoji shows something" {
  for c in all_with(each("N", "P", "Emoji", "Hebrew", "Han")) { expect not shows_nothing("{c}") }
}
