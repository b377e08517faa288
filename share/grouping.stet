// A way to bracket an expression. It's only the shape, so `(a + b) * c` and `(x - y) - z` have the
// same grouping, and two groupings of one expression are equal just when their brackets are.
import ./expression { Expression }

pub type Grouping = value | pair(Grouping, Grouping)

// How many operators it joins values with.
pub fn Grouping.size(self) -> Size {
  claim result == operator_count(self)

  match self {
    :value => 0
    :pair(left, right) => left.size() + 1 + right.size()
  }
}

// The same for claims, where a sum can't overflow.
pub spec fn operator_count(grouping: Grouping) -> Int {
  claim result >= 0

  :pair(left, right) = grouping else return 0
  operator_count(left) + 1 + operator_count(right)
}

// How many operators are on the longest way down to a value.
pub fn Grouping.height(self) -> Size {
  match self {
    :value => 0
    :pair(left, right) => max(left.height(), right.height()) + 1
  }
}

pub fn Grouping.fits(self, bracketed: Expression) -> Bool {
  claim result == (operator_count(self) == bracketed.operators.size)

  @size() == bracketed.operators.size
}

// Writes out the part of the expression that begins at the value `first`. The outermost brackets
// are left off.
pub fn Grouping.text(self, bracketed: Expression, first: Size = 0) -> Text {
  :pair(left, right) = self else return bracketed.values[first]
  at = first + left.size()
  "{left.inner_text(bracketed, first)} {bracketed.operators[at]} {right.inner_text(bracketed, at + 1)}"
}

fn Grouping.inner_text(self, bracketed: Expression, first: Size) -> Text {
  text = @text(bracketed, first)
  if self is :value { text } else { "({text})" }
}

// Returns the parts that an expression with `size` operators is in, once those in `order` have each
// taken the parts on either side. The last operator has no choice, so it's applied too.
pub fn parts_after(size: Size, order: [Size]) -> List<Grouping> {
  var parts = List.filled(size + 1, Grouping.value)
  var waiting = List.filled_by(size, operator => operator)
  for operator in order {
    at = waiting.find(operator) else continue
    _ = waiting.remove(at)
    (left, right) = (parts.remove(at), parts.remove(at))
    parts.insert(at, :pair(left, right))
  }

  if parts is [left, right] { [:pair(left, right)] } else { parts }
}
