// Every expression, and the inventor's form for posting one.
import fields
import extra/data_table
import widgets/toasts
import ../../share/expression
import ../../src/account
import ../../src/expressions { Listed }
import ../../src/operators
import ./layout { Field, Shell }

data Row { id: Text, text: Text }

Row is fields.Fields

view ExpressionsScreen() at "/expressions" in Shell {
  live listed = await Server.expressions.list()
  live known = await Server.operators.list()
  live is_inventor = await Server.account.is_inventor()

  <title>"Expressions"</title>
  <header><h1>"Expressions"</h1></header>
  if @is_inventor {
    <PostForm symbols={@known.map(operator => operator.symbol)}/>
  }
  <ExpressionTable listed={@listed} is_inventor={@is_inventor}/>
}

view ExpressionTable(listed: List<Listed>, is_inventor: Bool) {
  live rows = listed.map(item => Row { id: item.id, text: item.expression.text() })
  live table = data_table.table(@rows, row => row.id, columns(is_inventor))

  <data_table.Table table={@table} label="Expressions" empty="No expressions have been posted yet.">
    view cell(row, field) {
      match field {
        "text" => <a href="/expressions/{row.id}"><code>{row.text}</code></a>
        else => <RemoveButton row={row}/>
      }
    }
  </data_table.Table>
  <data_table.Footer table={@table}/>
}

fn columns(is_inventor: Bool) -> List<data_table.Column> {
  var shown: List<data_table.Column> = [data_table.column("text", "Expression")]
  if is_inventor { shown.push(data_table.actions_column("Remove", width: 96)) }
  shown
}

view RemoveButton(row: Row) {
  <button
    class="ghost small"
    aria-label="Remove {row.text}"
    on.click={await Server.expressions.remove(row.id)}
  >
    "Remove"
  </button>
}

view PostForm(symbols: List<Text>) {
  <form
    class="card post"
    on.submit={
      _ = await Server.expressions.post(form)
      form.reset()
      toasts.show("Posted.", kind: :success)
    }
  >
    <Field
      label="New expression"
      class="code"
      name="text"
      placeholder="a + b * c"
      required
      autocomplete="off"
      autocapitalize="off"
      spellcheck="false"
    />
    <button class="primary">"Post"</button>
    <p class="muted">
      if symbols.is_empty() {
        "First "
        <a href="/">"list some operators"</a>
        "."
      } else {
        "Use {expression.min_operators} to {expression.max_operators} of "
        <code>{symbols.join(" ")}</code>
        " and no brackets. It can't be edited, and stays once anyone has read it."
      }
    </p>
  </form>
}
