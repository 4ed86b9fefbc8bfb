// Decides whether two players' names are the same.
import unicode
import ../share/typed_text { blank_braille, is_invisible }

// "Bo K" is the same as " bo  k", but an accent or a letter from another alphabet is a difference.
pub fn is_same(first: Str, second: Str) -> Bool { key(first) == key(second) }

fn key(name: Str) -> Text {
  var visible = ""
  for c in name.chars {
    if c == blank_braille { visible.push(' ') } else if not is_invisible(c) { visible.push_char(c) }
  }

  unicode.name_key(unicode.words(visible).join(" "))
}
