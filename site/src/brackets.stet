// Draws an expression as a line of code, with brackets or without. Each value and operator is
// isolated from its neighbors, or the browser would reorder the line around a right-to-left word.
import ../../share/expression { Expression }
import ../../share/grouping { Grouping }

pub view Unbracketed(expression: Expression) {
  <code class="expression">
    <bdi>{expression.values[0]}</bdi>
    for i, operator in expression.operators key i {
      " "
      <b>{operator}</b>
      " "
      <bdi>{expression.values[i + 1]}</bdi>
    }
  </code>
}

pub view Bracketed(expression: Expression, grouping: Grouping) {
  <code class="expression"><Sides expression={expression} grouping={grouping} first={0}/></code>
}

// The part that begins at the value `first`, in brackets unless it's just that value. Its color
// goes by its height, so it keeps that color when more brackets are put around it.
pub view Part(expression: Expression, grouping: Grouping, first: Size) {
  if grouping is :value {
    <bdi>{expression.values[first]}</bdi>
  } else {
    <span class="group height-{grouping.height()}">
      <i>"("</i>
      <Sides expression={expression} grouping={grouping} first={first}/>
      <i>")"</i>
    </span>
  }
}

view Sides(expression: Expression, grouping: Grouping, first: Size) {
  :pair(left, right) = grouping else return
  at = first + left.size()

  <Part expression={expression} grouping={left} first={first}/>
  " "
  <b>{expression.operators[at]}</b>
  " "
  <Part expression={expression} grouping={right} first={at + 1}/>
}

// Any other text that has operators in it, with each word isolated in the same way.
pub view Words(text: Str) {
  for i, word in text.words().list() key i {
    if i > 0 { " " }
    <bdi>{word}</bdi>
  }
}
