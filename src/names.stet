// Decides whether two players' names are the same.
import unicode

// "Bo K" is the same as " bo  k", but an accent or a letter from another alphabet is a difference.
pub fn is_same(first: Str, second: Str) -> Bool { key(first) == key(second) }

fn key(name: Str) -> Text {
  var visible = ""
  for c in name.chars {
    if c == blank_braille { visible.push(' ') } else if not is_invisible(c) { visible.push_char(c) }
  }

  unicode.name_key(unicode.words(visible).join(" "))
}

// Unicode calls this a symbol, but it looks just like a space.
const blank_braille = '\u{2800}'

// A tab or a line break is a control too, but it shows as a space.
fn is_invisible(c: Char) -> Bool {
  unicode.is_default_ignorable(c)
    or c is '\u{0}'..='\u{8}' | '\u{e}'..='\u{1f}' | '\u{7f}'..='\u{84}' | '\u{86}'..='\u{9f}'
    or c is '\u{fff9}'..='\u{fffb}'  // These mark off an annotation.
}
