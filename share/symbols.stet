// What an operator's symbol may be, and how many a language may list.
import unicode

pub const max_symbol_length = 8
pub const max_listed_operators = 24

pub type Symbol = Text
  where is_symbol(it),
    "Use a word such as “and” or punctuation such as “|>”, of up to 8 characters, with no spaces, brackets or quotes."

// A symbol is all of one kind, so that an expression can be read even if it has no spaces.
pub fn is_symbol(text: Str) -> Bool {
  chars = text.chars.list()
  first = chars.first() else return false
  is_word = unicode.is_letter(first) and chars.all(is_word_char)
  chars.size <= max_symbol_length and (is_word or chars.all(is_punctuation))
}

// Whether they differ at most in their encoding, as `é` does from `e` and an accent.
pub fn is_same_text(one: Str, other: Str) -> Bool { unicode.nfc(one) == unicode.nfc(other) }

// Returns the symbol as it's listed. An older list may have it in two encodings.
pub fn as_listed(typed: Text, listed: [Text]) -> Text? {
  claim if result is some(symbol) { listed.has(symbol) }

  if listed.has(typed) { return typed }
  listed.first_where(symbol => is_same_text(symbol, typed))
}

pub fn is_word_char(char: Char) -> Bool {
  char == '_' or (unicode.is_word_char(char) and not unicode.is_default_ignorable(char))
}

pub fn is_punctuation(char: Char) -> Bool {
  unicode.is_punctuation_or_symbol(char)
    and not is_word_char(char)
    and not is_bracket(char)
    and char is not '"' | '\''
}

pub fn is_bracket(char: Char) -> Bool { char is '(' | ')' | '[' | ']' | '{' | '}' }

test "a symbol is a short word or a short run of punctuation" {
  expect is_symbol(each("+", "|>", "<=>", "..", "∘", "and", "is_not", "größer", "********"))
}

test "a symbol can't be blank, long or mixed, or have a bracket, a quote or a hidden character" {
  expect not is_symbol(each("", " ", "+ ", "not in", "a+", "2", "_", "(", "+]", "'", "*********"))
  expect not is_symbol(each("a\u{200d}", "\u{202e}", "+\n"))
}
