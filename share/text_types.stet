// What a player may type. Each kind of text has a type that's saved, and an `Input` for what can be
// sent now, which also has to show something. Old data has text that doesn't, so the saved types
// can't be narrowed. A form shows the message that follows a `where`.
import unicode
import ./typed_text { shows_nothing }

fn fits(text: Str, limit: Int) -> Bool {
  not unicode.trim(text).is_empty() and text.char_count() <= limit
}

// ## Answers and guesses

const phrase_limit = 60

pub type Phrase = Text where fits(it, phrase_limit)

pub type PhraseInput = Text
  where fits(it, phrase_limit) and not shows_nothing(it),
    "Enter a word or a few, of up to 60 characters."

// ## A riddle's lines

const line_limit = 140

pub type Line = Text where fits(it, line_limit)

pub type LineInput = Text
  where fits(it, line_limit) and not shows_nothing(it), "Write a line of up to 140 characters."

// ## A challenger's reason, and the riddler's reply

const remark_limit = 140

pub type Remark = Text where fits(it, remark_limit)

pub type RemarkInput = Text
  where fits(it, remark_limit) and not shows_nothing(it), "Write up to 140 characters."

// ## Circles' names

const circle_name_limit = 40

pub type CircleName = Text where fits(it, circle_name_limit)

pub type CircleNameInput = Text
  where fits(it, circle_name_limit) and not shows_nothing(it),
    "Enter a name of up to 40 characters."

// ## Players' names
// A change of name is sent with the old name, which may show nothing. So its form takes a UserName,
// and `account.rename` tests the rest. All three need the message, and a `where` can't take that
// from a constant. src/blank_text.tests checks that they agree.

pub const user_name_message = "Enter a name of up to 30 characters."

pub type UserName = Text where fits(it, 30), "Enter a name of up to 30 characters."

pub type UserNameInput = UserName
  where not shows_nothing(it), "Enter a name of up to 30 characters."
