// How a pair of operators is written out, as `a X b Y c`.
import ./expression { Expression }

const letters = "abcdefghijklmnopqrstuvwxyzABCDEFGHIJKLMNOPQRSTUVWXYZ"

// The three values to write out a pair with. A letter that's an operator can't be one.
pub fn plain_values(symbols: [Text]) -> List<Text> {
  claim result.size == 3 and result.all(value => not symbols.has(value))

  free = letters.chars.list().map(letter => "{letter}").filter(letter => not symbols.has(letter))
  if free.size < 3 {
    panic("a language has far fewer operators than there are letters")
  }

  free[..3].list()
}

// `values` are from `plain_values`, which a screen calls once for all of its pairs.
pub fn plain_pair(first: Text, second: Text, values: List<Text>) -> Expression {
  Expression { values, operators: [first, second] }
}

test "a pair is written with the first three letters that aren't operators" {
  expect plain_pair("*", "+", plain_values(["+", "*"])).text() == "a * b + c"
  expect plain_pair("b", "+", plain_values(["+", "b"])).text() == "a b c + d"
}
