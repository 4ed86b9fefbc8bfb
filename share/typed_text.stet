// Text that a player has typed, which is saved as it came. text_types.stet says what they may type.
import unicode

// How it's shown. It can't reorder the text around it, or be made to read backwards itself.
pub fn shown(typed: Str) -> Text {
  text = undirected(typed)

  // Between these two marks, a text takes its own direction and leaves its neighbors' alone.
  if text.chars.any(is_right_to_left) { "\u{2068}{text}\u{2069}" } else { text }
}

// Leaves out Unicode's direction controls, and the ends of paragraphs, which would end an isolate.
pub fn undirected(typed: Str) -> Text {
  var text = ""
  for c in typed.chars {
    match c {
      '\u{61c}' | '\u{200e}' | '\u{200f}' | '\u{202a}'..='\u{202e}' | '\u{2066}'..='\u{2069}' => {}
      '\u{1c}'..='\u{1e}' => {}
      '\n' | '\r' | '\u{85}' | '\u{2029}' => text.push(' ')
      else => text.push_char(c)
    }
  }

  text
}

// Unicode keeps these blocks for Hebrew, Arabic and the other scripts that run that way.
fn is_right_to_left(c: Char) -> Bool {
  c is '\u{590}'..='\u{8ff}' | '\u{fb1d}'..='\u{fdff}' | '\u{fe70}'..='\u{fefc}'
    or c is '\u{10800}'..='\u{10fff}' | '\u{1e800}'..='\u{1efff}'
}

// Whether it has only spaces and invisible characters. New text can't be, though old text may.
pub fn shows_nothing(typed: Str) -> Bool {
  typed.chars.all(c => c.is_space() or c == blank_braille or is_invisible(c))
}

// Unicode calls this a symbol, but it looks just like a space.
pub const blank_braille = '\u{2800}'

// This is for blank text and for comparing names. Guesses are matched with fewer characters left
// out, by `wording.without_ignorables`. A tab or a line break is a control too, but shows as a
// space.
pub fn is_invisible(c: Char) -> Bool {
  unicode.is_default_ignorable(c)
    or c is '\u{0}'..='\u{8}' | '\u{e}'..='\u{1f}' | '\u{7f}'..='\u{84}' | '\u{86}'..='\u{9f}'
    or c is '\u{fff9}'..='\u{fffc}'  // These mark off an annotation, or stand for an object.
}
