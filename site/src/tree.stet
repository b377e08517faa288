// Draws a grouping as a tree. Each value and operator stays in its place along the line, and an
// operator is raised above the two parts that it joins.
import ../../share/expression { Expression }
import ../../share/grouping { Grouping }

data Node { label: Text, x: Int, y: Int, parent: (Int, Int)? = none }

// These are in pixels, and go with the font size in tree.css.
const char_width = 8
const padding = 7
const row_height = 34

pub view Tree(expression: Expression, grouping: Grouping) {
  live nodes = laid_out(expression, grouping)
  live width = @nodes.sum(node => width_of(node.label))
  live height = (grouping.height() + 1) * row_height

  <svg class="tree" viewBox="0 0 {@width} {@height}" width="{@width}" aria-hidden="true">
    for i, node in @nodes key i {
      if node.parent is some((x, y)) {
        <line x1="{x}" y1="{y}" x2="{node.x}" y2="{if i % 2 == 0 { node.y - 10 } else { node.y }}"/>
      }
    }
    for i, node in @nodes key i {
      is_operator = i % 2 == 1
      if is_operator {
        <rect
          x="{node.x - width_of(node.label) / 2}"
          y="{node.y - 11}"
          width="{width_of(node.label)}"
          height="22"
          rx="7"
        />
      }
      <text x="{node.x}" y="{node.y}" class.operator={is_operator}>{node.label}</text>
    }
  </svg>
}

fn width_of(label: Str) -> Int { label.char_count() * char_width + 2 * padding }

// Returns the values and the operators in the order that they're written, so values are at the even
// positions.
fn laid_out(expression: Expression, grouping: Grouping) -> List<Node> {
  floor = grouping.height() * row_height + row_height / 2
  var nodes = List<Node>(), left_edge = 0
  for i in 0..=2 * expression.operators.size {
    label = if i % 2 == 0 { expression.values[i / 2] } else { expression.operators[i / 2] }
    nodes.push(Node { label, x: left_edge + width_of(label) / 2, y: floor })
    left_edge += width_of(label)
  }

  _ = raise(edit nodes, grouping, 0)
  nodes
}

// Raises and links the part that begins at the value `first`, and returns its top node's position.
fn raise(edit nodes: List<Node>, part: Grouping, first: Int) -> Int {
  :pair(left, right) = part else return 2 * first
  operator = first + left.size()
  top = 2 * operator + 1
  nodes[top].y -= part.height() * row_height
  for child in [raise(edit nodes, left, first), raise(edit nodes, right, operator + 1)] {
    nodes[child].parent = (nodes[top].x, nodes[top].y)
  }

  top
}

test "each operator is above the two parts that it joins" {
  sum = Expression { values: ["a", "bb", "c"], operators: ["+", "*"] }
  expect laid_out(sum, :pair(:value, :pair(:value, :value))) == [
    Node { label: "a", x: 11, y: 85, parent: (33, 17) },
    Node { label: "+", x: 33, y: 17 },
    Node { label: "bb", x: 59, y: 85, parent: (85, 51) },
    Node { label: "*", x: 85, y: 51, parent: (33, 17) },
    Node { label: "c", x: 107, y: 85, parent: (85, 51) },
  ]
}
