// An expression with no brackets, and how one is read from what the inventor types.
import unicode
import ./symbols { as_listed, is_bracket, is_punctuation, is_word_char }

// With one operator there'd be nothing to choose, and with six nobody has an instinct.
pub const min_operators = 2
pub const max_operators = 5

const max_value_length = 16

// `operators[i]` stands between `values[i]` and `values[i + 1]`.
pub data Expression { values: List<Text>, operators: List<Text> }
  where values.size == operators.size + 1 and min_operators <= operators.size <= max_operators

pub fn Expression.text(self) -> Text {
  var text = copy @values[0]
  for i, operator in @operators { text.add(" {operator} {@values[i + 1]}") }
  text
}

// Why some text isn't an expression, in words for the person who typed it.
pub data Mistake { message: Text }

pub fn parse(typed: Str, symbols: [Text]) -> Expression {
  claim if succeeds {
    every operator in result.operators { symbols.has(operator) }
  }

  var values = List<Text>(), operators = List<Text>()
  for token in tokens(typed) {
    if values.size == operators.size {
      check_value(token, symbols)
      values.push(token)
    } else if as_listed(token, symbols) is some(symbol) {
      operators.push(symbol)
    } else {
      fail Mistake { message: "“{token}” isn't one of the language's operators." }
    }
  }

  if operators.last() is some(last) and values.size == operators.size {
    fail Mistake { message: "Put a value after “{last}”." }
  }

  if not min_operators <= operators.size <= max_operators {
    fail Mistake { message: "Use {min_operators} to {max_operators} operators." }
  }

  Expression { values, operators }
}

fn check_value(token: Str, symbols: [Text]) {
  if as_listed(token, symbols) is not none or is_punctuation(token.chars.list()[0]) {
    fail Mistake { message: "Put a value before “{token}”." }
  }

  if token.char_count() > max_value_length {
    fail Mistake { message: "Keep each value to {max_value_length} characters." }
  }
}

type Kind = space | word | punctuation

// Splits the text into words and runs of punctuation, so that `a+b` is the same as `a + b`.
fn tokens(typed: Str) -> List<Text> {
  chars = typed.chars.list()
  var found = List<Text>(), previous = Kind.space
  for at, char in chars {
    is_in_number = previous is :word and continues_number(found[found.size - 1], chars[at..])

    // `≠` can be encoded as `=` and a stroke, which would otherwise begin a word.
    is_in_sign = previous is :punctuation and unicode.compose_chars(chars[at - 1], char) is not none
    kind = if is_in_number or is_in_sign { previous } else { kind_of(char) }
    if kind != :space and kind != previous { found.push("") }
    if kind != :space { found[found.size - 1].push_char(char) }
    previous = kind
  }

  found
}

fn kind_of(char: Char) -> Kind {
  if unicode.trim("{char}").is_empty() { return :space }
  if is_word_char(char) { return :word }
  if is_punctuation(char) { return :punctuation }
  if is_bracket(char) {
    fail Mistake { message: "Leave out the brackets. Readers put those in." }
  }

  fail Mistake { message: "Use only names, numbers and the language's operators." }
}

// Whether `rest` begins with the decimal point of the number `so_far`, or its exponent's sign.
fn continues_number(so_far: Str, rest: [Char]) -> Bool {
  [mark, next, ..] = rest else return false
  next.is_digit() and match mark {
    '.' => is_whole_number(so_far)
    '+' | '-' => so_far.lower_ascii().strip_suffix("e") is some(digits)
      and digits.split('.').list().all(is_whole_number)
    else => false
  }
}

fn is_whole_number(text: Str) -> Bool {
  not text.is_empty() and text[0].is_digit() and text.bytes.all(it => it.is_digit() or it == '_')
}
