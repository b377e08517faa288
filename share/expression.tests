const listed: List<Text> = ["+", "-", "*", "**", "..", "|>", "and", "∘"]

fn mistake_in(typed: Str) -> Text {
  _ = parse(typed, listed) catch mistake { return mistake.message }
  "none"
}

test "an expression is split into its values and its operators" {
  expect parse("price + 1.5 * tax_rate", listed)
    == Expression { values: ["price", "1.5", "tax_rate"], operators: ["+", "*"] }
}

test "an expression's spacing makes no difference" {
  expect parse(each("a**b*c", " a ** b\t* c ", "a\u{a0}**b *c"), listed).text() == "a ** b * c"
  expect parse("1..2.5|>sum", listed).text() == "1 .. 2.5 |> sum"
  expect parse("f∘g and android", listed).text() == "f ∘ g and android"
}

test "an operator is found however it's encoded" {
  for typed in ["a \u{2260} b \u{f6} c", "a=\u{338}b o\u{308} c"] {
    expect parse(typed, listed + ["=", "\u{2260}", "\u{f6}"]).text() == "a \u{2260} b \u{f6} c"
  }

  expect mistake_in("=\u{338} + b * c") == "Put a value before “=\u{338}”."
}

test "a number keeps its exponent" {
  expect parse("x * 1e-5 + 2.5E+3", listed).values == ["x", "1e-5", "2.5E+3"]
}

test "a point is part of a value only if it's a number's decimal point" {
  expect parse("p1.0 + x", listed + ["."]).text() == "p1 . 0 + x"
  expect mistake_in("1.2.3 + b * c") == "“.” isn't one of the language's operators."
}

test "each mistake in an expression is explained" {
  expect mistake_in("a / b + c") == "“/” isn't one of the language's operators."
  expect mistake_in("a b + c") == "“b” isn't one of the language's operators."
  expect mistake_in("a + b *") == "Put a value after “*”."
  expect mistake_in("a + -b * c") == "Put a value before “-”."
  expect mistake_in("and + b * c") == "Put a value before “and”."
  expect mistake_in("a + ? * c") == "Put a value before “?”."
  expect mistake_in("(a + b) * c") == "Leave out the brackets. Readers put those in."
  expect mistake_in(`"a" + b * c`) == "Use only names, numbers and the language's operators."
  expect mistake_in("a + b * {"c".repeat(17)}") == "Keep each value to 16 characters."
  expect mistake_in("a + b * {"c".repeat(16)}") == "none"
}

test "an expression has 2 to 5 operators" {
  expect mistake_in(each("", "a", "a + b", "a+b+c+d+e+f+g")) == "Use 2 to 5 operators."
  expect mistake_in(each("a+b+c", "a+b+c+d+e+f")) == "none"
}

test "whatever is accepted reads back the same from its own text" (picks: List<(u8, u8)>) {
  values: [Str] = ["x", "7", "2.5", "n_1", "é"]
  var typed = "1"
  for (operator, value) in picks[..min(picks.size, max_operators)] {
    typed.add("{listed[operator % listed.size]}{values[value % values.size]}")
  }

  parsed = parse(typed, listed) catch _ { return }
  expect parse(parsed.text(), listed) == parsed
}

// Each has an end that could be taken for part of a number, or for the start of an exponent.
const tricky_values: List<Text> = [
  "x", "e", "p1", "p1e", "7", "1_000", "2.5", "1e5", "1e-5", "2.5E+3", "0x1e",
]

test "the values and operators that are written are the ones that are read" {
  (first, second) = (tricky_values[each(0..11)], tricky_values[each(0..11)])
  operator = Text(each("+", "-", ".", ".."))

  // `7.7` is a number in any language, so it takes spaces to make that point an operator.
  needs_spaces = operator == "." and first is "7" | "1_000" and second[0].is_digit()
  gap = if needs_spaces { " " } else { each("", " ") }
  expect parse("{first}{gap}{operator}{gap}{second} * z", listed + ["."])
    == Expression { values: [first, second, "z"], operators: [operator, "*"] }
}

test "no text makes the reader panic" (typed: Text) { _ = mistake_in(typed) }
