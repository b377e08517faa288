// Every expression, bracketed under one table or several.
import fields
import extra/data_table
import ../../share/poll { Poll }
import ../../share/precedence { Level }
import ./brackets { Bracketed, Unbracketed }

pub data Contender { id: Text, title: Text, levels: List<Level> }

data Row { position: Int, text: Text }

Row is fields.Fields

// Any more are hidden until the person chooses them.
const usual_contenders = 3

// A table's brackets are no secret, but seeing them first could sway a reading.
var shows_unread = false

pub view Comparison(polls: List<Poll>, contenders: List<Contender>) {
  live rows = List.filled_by(polls.size, position => Row {
    position,
    text: polls[position].expression.text(),
  })

  live table = data_table.table(@rows, row => row.text, columns(contenders))

  <div class="row">
    if polls.any(poll => not poll.counts()) {
      <label>
        <input type="checkbox" role="switch" checked={edit @shows_unread}/>
        "Show brackets for expressions that I haven't read"
      </label>
    }
    if contenders.size > 1 or @table.all_columns.any(column => column.hidden) {
      <div class="end"><data_table.ColumnChooser table={@table}/></div>
    }
  </div>
  <data_table.Table
    table={@table}
    label="Groupings"
    empty="No expressions have been posted yet."
    class="comparison pin-first"
  >
    view cell(row, field) {
      poll = polls.get(row.position) else return
      if contenders.first_where(it => it.id == field) is some(contender) {
        <Outcome poll={poll} table_levels={contender.levels}/>
      } else {
        <Subject poll={poll}/>
      }
    }
  </data_table.Table>
  if polls.size > 25 or @table.page_count > 1 { <data_table.Footer table={@table}/> }
}

fn columns(contenders: [Contender]) -> List<data_table.Column> {
  var shown: List<data_table.Column> = [
    data_table.column("text", "How most read it", sortable: false, cell_class: "wrap"),
  ]
  for i, contender in contenders {
    hidden = i >= usual_contenders
    shown.push(
      data_table.column(
        contender.id,
        contender.title,
        hidden: hidden,
        cell_class: "wrap",
        has_data: false,
      )
    )
  }

  shown
}

view Subject(poll: Poll) {
  <a class="cell" href="/expressions/{poll.id}">
    if poll.commonest() is some(most) {
      <Bracketed expression={poll.expression} grouping={most.grouping}/>
      <small class="muted">
        "{most.count} of {poll.reader_count.with_noun("reader", "readers")}"
        if poll.tallies.count(it => it.count == most.count) > 1 { ", in a tie" }
      </small>
    } else {
      <Unbracketed expression={poll.expression}/>
      <small class="invitation">"Give your reading"</small>
    }
  </a>
}

view Outcome(poll: Poll, table_levels: List<Level>) {
  live surprised = poll.surprised_by(table_levels)

  <div class="cell outcome">
    if not poll.counts() and not @shows_unread {
      <small class="muted">"Hidden until you've read it"</small>
    } else {
      <Bracketed expression={poll.expression} grouping={poll.grouping_under(table_levels)}/>
    }
    if poll.mine is some(mine) {
      <small class.success={@surprised == 0} class.danger={2 * @surprised > poll.reader_count}>
        if @surprised == 0 { "Surprises nobody" } else { "Surprises {@surprised}" }
        if mine != poll.grouping_under(table_levels) { ", including you" }
      </small>
    }
  </div>
}
