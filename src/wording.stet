// Decides whether two guesses, or a guess and the answer, are the same words.
import unicode

const articles: List<Text> = ["a", "an", "the"]

// "The Ice-Cream!" is the same as "icecream", but "ice creams" isn't.
pub fn is_same(first: Str, second: Str) -> Bool { key(first) == key(second) }

fn key(phrase: Str) -> Text {
  folded = unicode.nfd(unicode.name_key(phrase))
  var bare = ""
  for c in folded.chars {
    if not is_ignored(c) { bare.push_char(c) }
  }

  words = unicode.words(bare)

  // An answer can be nothing but punctuation, such as "?", or nothing but an article.
  if words.is_empty() { return folded }
  has_article = words.size > 1 and articles.any(article => article == words[0])
  words[if has_article { 1 } else { 0 }..].join("")
}

// Other symbols count, so that "C++" isn't "C".
fn is_ignored(c: Char) -> Bool {
  is_accent = c is '\u{300}'..='\u{36f}'
  is_accent or c is '.' | ',' | '!' | '?' | '-' | '\'' | '"' | '‘' | '’' | '“' | '”'
}
