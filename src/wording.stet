// Decides whether two guesses, or a guess and the answer, are the same words.
import unicode

const articles: List<Text> = ["a", "an", "the"]

// "The Ice-Cream!" is the same as "icecream", but "ice creams" isn't.
pub fn is_same(first: Str, second: Str) -> Bool { key(first) == key(second) }

// What `is_same` compares.
pub fn key(phrase: Str) -> Text {
  claim never panics

  folded = unicode.nfd(unicode.name_key(without_ignorables(phrase)))
  chars = folded.chars.list()
  var bare = ""
  for i, c in chars {
    if number_mark(chars[..i].last() else ' ', c, chars[i + 1..]) is some(mark) {
      bare.push_char(mark)
    } else if not (is_accent(c) or is_punctuation(c)) {
      bare.push_char(plain_letter(c))
    }
  }

  words = unicode.words(bare)

  // An answer can be nothing but punctuation, such as "?", or nothing but an article.
  if words.is_empty() { return folded }
  has_article = words.size > 1 and articles.any(article => article == words[0])
  words[if has_article { 1 } else { 0 }..].join("")
}

// Keyboards and pasted text bring these along. Tags stay, since they say which flag an emoji is.
// Names go by `typed_text.is_invisible`, which also has tags, controls and U+FFF9 to U+FFFC.
fn without_ignorables(phrase: Str) -> Text {
  var kept = ""
  for c in phrase.chars {
    is_tag = c is '\u{e0020}'..='\u{e007f}'
    if is_tag or not unicode.is_default_ignorable(c) { kept.push_char(c) }
  }

  kept
}

// If `c` is a number's minus, point or colon, returns the usual way to write that. A hyphen after a
// word, as in "Catch-22", isn't one, and nor is a comma that marks off thousands.
fn number_mark(previous: Char, c: Char, rest: [Char]) -> Char? {
  if unicode.is_digit(c) { return none }  // so that a long number isn't read again from each digit
  digit_count = count_leading(rest, unicode.is_digit)
  is_inside = unicode.is_digit(previous) and digit_count > 0
  is_in_front = not unicode.is_word_char(previous)
  match c {
    '-' | '\u{2010}'..='\u{2013}' | '−' | '－' | '﹣'
      if is_in_front and starts_with_number(past_currency(rest)) => '-'
    ',' | '，' | '﹐' | '\u{60c}' if is_inside and digit_count != 3 => '.'
    ':' | '：' | '﹕' if is_inside => ':'

    // These are only a point between digits. In front, they've ended a sentence or begun a list.
    '。' | '｡' | '\u{6d4}' | '・' | '･' if is_inside => '.'
    else => {
      is_leading = is_in_front and digit_count > 0 and not is_point(previous)
      if is_point(c) and (is_inside or is_leading) { '.' } else { none }
    }
  }
}

fn is_point(c: Char) -> Bool { c is '.' | '．' | '﹒' | '·' | '\u{66b}' }

fn starts_with_number(chars: [Char]) -> Bool {
  match chars {
    [first, second, ..] if is_point(first) => unicode.is_digit(second)
    [first, ..] => unicode.is_digit(first)
    else => false
  }
}

// Skips a currency sign at the start, such as "£", "US$" or "€ ".
fn past_currency(chars: [Char]) -> [Char] {
  at = count_leading(chars, unicode.is_letter)
  if at == chars.size or unicode.category(chars[at]) != :currency_symbol { return chars }
  rest = chars[at + 1..]
  rest[count_leading(rest, c => c.is_space())..]
}

fn count_leading(chars: [Char], is_counted: fn(Char) -> Bool) -> Size {
  chars.find_where(c => not is_counted(c)) else chars.size
}

fn is_accent(c: Char) -> Bool { c is '\u{300}'..='\u{36f}' }

// Unicode doesn't take a stroke off a letter, as it does other accents. Nothing says which language
// a word is in, so a dotless i is an i too. `c` is in lower case.
table plain_letter(c: Char) -> Char {
  'ⱥ'                      => 'a'
  'ƀ'                      => 'b'
  'ȼ' or 'ꞓ'               => 'c'
  'đ' or 'ꟈ' or 'ð'        => 'd'
  'ɇ' or 'ꬳ'               => 'e'
  'ꞙ'                      => 'f'
  'ǥ' or 'ꞡ'               => 'g'
  'ħ'                      => 'h'
  'ɨ' or 'ı'               => 'i'
  'ɉ' or 'ɟ'               => 'j'
  'ꝁ' or 'ꝃ' or 'ꝅ' or 'ꞣ' => 'k'
  'ł' or 'ƚ' or 'ⱡ' or 'ꝉ' => 'l'
  'ꞥ'                      => 'n'
  'ø' or 'ɵ' or 'ꝋ'        => 'o'
  'ᵽ' or 'ꝑ'               => 'p'
  'ꝗ' or 'ꝙ'               => 'q'
  'ɍ' or 'ꞧ'               => 'r'
  'ꞩ' or 'ꟊ'               => 's'
  'ŧ' or 'ⱦ'               => 't'
  'ʉ' or 'ꞹ'               => 'u'
  'ꝟ'                      => 'v'
  'ɏ'                      => 'y'
  'ƶ'                      => 'z'
  _                        => c
}

// The marks that end a clause in some language, as the first and last code of each run.
const stops: List<Int> =
  unicode.property_ranges("Terminal_Punctuation") else panic("Unicode has this property")

// Symbols count, and so do marks that stand for a word, so that "C++" and "C#" aren't "C".
fn is_punctuation(c: Char) -> Bool {
  if is_apostrophe(c) { return true }
  match unicode.category(c) {
    :dash_punctuation | :open_punctuation | :close_punctuation => true
    :initial_punctuation | :final_punctuation => true
    :other_punctuation => c is '"' | '\u{ff02}' | '\u{5f4}' | '…' | '·' | '・' | '･' | '¡' | '¿'
      or stops.chunks(2).any(run => run is [first, last] and first <= Int(c) <= last)
    else => false
  }
}

// What's commonly typed for one, apart from the curly quotes.
table is_apostrophe(c: Char) -> Bool {
  '\'' or '\u{ff07}'                    => true
  '´' or '`' or '\u{ff40}' or '\u{2ca}' or '\u{2cb}' or '\u{2c8}' => true  // an accent by itself
  '\u{2032}' or '\u{2035}' or '\u{2b9}' => true  // primes
  '\u{2bb}'..='\u{2bf}' or '\u{a78c}'   => true  // letters, as in Hawaiian and Ukrainian
  '\u{384}' or '\u{1fbd}' or '\u{1fbf}' or '\u{55a}' or '\u{5f3}' => true  // Greek, Armenian, Hebrew
  _                                     => false
}
