// Every expression, and the inventor's form for posting one.
import fields
import router
import extra/data_table
import widgets/toasts
import ../../share/expression
import ../../share/poll { Poll }
import ../../src/account
import ../../src/expressions
import ../../src/operators
import ./brackets { Bracketed, Unbracketed, Words }
import ./figures { agreement }
import ./layout { Field, Shell }

// What the table sorts and searches by.
data Row { position: Int, text: Text, readers: Int, agreement: Int? }

Row is fields.Fields

// `suggested` is an expression for the inventor's form to start with.
view ExpressionsScreen(suggested: Text = "") at "/expressions" in Shell {
  live polls = await Server.expressions.list()
  live known = await Server.operators.list()
  live is_inventor = await Server.account.is_inventor()

  <title>"Expressions"</title>
  <header>
    <hgroup>
      <h1>"Expressions"</h1>
      <p>"You've read {@polls.count(poll => poll.counts())} of {@polls.size}."</p>
    </hgroup>
    if @polls.first_where(poll => not poll.counts()) is some(unread) {
      <a class="button primary" href="/expressions/{unread.id}">"Read the next one"</a>
    }
  </header>
  if @is_inventor {
    <PostForm symbols={@known.map(operator => operator.symbol)} suggested={suggested}/>
  }
  <PollTable polls={@polls} is_inventor={@is_inventor}/>
}

view PollTable(polls: List<Poll>, is_inventor: Bool) {
  live rows = List.filled_by(polls.size, position => row_for(polls[position], position))
  live table = data_table.table(@rows, row => row.text, columns(is_inventor))

  if not polls.is_empty() { <data_table.Search table={@table}/> }
  <data_table.Table table={@table} label="Expressions" empty="No expressions have been posted yet.">
    view cell(row, field) {
      if polls.get(row.position) is some(poll) { <Cell poll={poll} row={row} field={field}/> }
    }
  </data_table.Table>
  if not polls.is_empty() { <data_table.Footer table={@table}/> }
}

fn row_for(poll: Poll, position: Int) -> Row {
  share = if poll.counts() { some(agreement(poll)) } else { none }
  Row { position, text: poll.expression.text(), readers: poll.reader_count, agreement: share }
}

fn columns(is_inventor: Bool) -> List<data_table.Column> {
  var shown: List<data_table.Column> = [
    data_table.column("text", "Expression", cell_class: "wrap"),
    data_table.column("mine", "Your reading", cell_class: "wrap", has_data: false),
    data_table.column("readers", "Readers", searchable: false),
    data_table.column("agreement", "Agreement", searchable: false),
  ]

  if is_inventor { shown.push(data_table.actions_column("Remove", width: 104)) }
  shown
}

view Cell(poll: Poll, row: Row, field: Str) {
  match field {
    "text" => <a class="row-link" href="/expressions/{poll.id}">
      <Unbracketed expression={poll.expression}/>
    </a>
    "mine" => if poll.mine is some(mine) {
      <Bracketed expression={poll.expression} grouping={mine}/>
    } else {
      <span class="badge warning">"Not read yet"</span>
    }
    "readers" => "{row.readers}"
    "agreement" => if row.agreement is some(share) {
      "{share}%"
    } else {
      <span class="muted">"Hidden"</span>
    }
    else => if poll.reader_count == 0 { <RemoveButton id={poll.id} text={row.text}/> }
  }
}

view RemoveButton(id: Str, text: Str) {
  <button
    class="ghost small"
    aria-label="Remove {text}"
    on.click={await Server.expressions.remove(id)}
  >
    "Remove"
  </button>
}

view PostForm(symbols: List<Text>, suggested: Str) {
  // allow(unchecked-edit): It only adds an expression, and `suggested` isn't a saved value.
  <form
    class="card post"
    on.submit={
      _ = await Server.expressions.post(form)
      form.reset()
      router.replace("/expressions")
      toasts.show("Posted.", kind: :success)
    }
  >
    <Field
      label="New expression"
      class="code"
      name="text"
      value={suggested}
      autofocus={not suggested.is_empty()}
      placeholder="a + b * c"
      required
      autocomplete="off"
      autocapitalize="off"
      spellcheck="false"
    />
    <button class="primary">"Post"</button>
    <p class="muted">
      if symbols.is_empty() {
        "First "
        <a href="/operators">"list some operators"</a>
        "."
      } else {
        "Use {expression.min_operators} to {expression.max_operators} of "
        <code><Words text={symbols.join(" ")}/></code>
        " and no brackets. It can't be edited, and stays once anyone has read it."
      }
    </p>
  </form>
}
