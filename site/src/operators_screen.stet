// The language's operators, and the inventor's form for adding one.
import editing { Draft }
import icons { Icon }
import widgets/dialog
import ../../src/account
import ../../src/expressions
import ../../src/operators { Operator }
import ./layout { Field, Shell }
import ./pair_map { PairMap }

view OperatorsScreen() at "/operators" in Shell {
  live listed = await Server.operators.list()
  live polls = await Server.expressions.list()
  live is_inventor = await Server.account.is_inventor()

  <title>"Operators"</title>
  <header>
    <hgroup>
      <h1>"Operators"</h1>
      <p>
        "The symbols that go between two values. Their order here says nothing of how they bind."
      </p>
    </hgroup>
  </header>
  if @listed.is_empty() {
    <p class="empty">"No operators have been listed yet."</p>
  }
  <ul class="operators" tabindex="-1">
    for operator in @listed {
      <OperatorCard operator={operator} may_change={@is_inventor}/>
    }
  </ul>
  if @is_inventor { <NewOperatorForm/> }
  if not @listed.is_empty() {
    <PairMap
      symbols={@listed.map(operator => operator.symbol)}
      polls={@polls}
      may_post={@is_inventor}
    />
  }
}

view OperatorCard(operator: Operator, may_change: Bool) {
  var is_rewording = false

  <li>
    <code class="symbol">{operator.symbol}</code>
    <span class="meaning">{operator.meaning}</span>
    if may_change {
      <button
        class="ghost icon small"
        aria-label="Reword {operator.symbol}"
        on.click={@is_rewording = true}
      >
        <Icon name={icons.pencil}/>
      </button>
    }
    if may_change and not operator.is_in_use { <RemoveButton symbol={operator.symbol}/> }
    if @is_rewording {
      <RewordDialog operator={operator} on.close={@is_rewording = false}/>
    }
  </li>
}

view RemoveButton(symbol: Str) {
  <button
    class="ghost icon small"
    aria-label="Remove {symbol}"
    on.click={
      if await dialog.confirm(
        "Remove {symbol} from the language?",
        accept: "Remove",
        is_destructive: true,
      ) {
        await Server.operators.remove(symbol)
      }
    }
  >
    <Icon name={icons.trash_2}/>
  </button>
}

view RewordDialog(operator: Operator, on.close) {
  var draft = Draft.of(operator.meaning)

  <dialog.Dialog aria-label="Reword an operator" on.close={on.close()}>
    <form
      edits={edit @draft}
      key={operator.symbol}
      on.submit={
        await Server.operators.reword(operator.symbol, form)
        on.close()
      }
    >
      <Field label="What {operator.symbol} does" value={edit @draft} required autofocus/>
      <footer>
        <button type="button" on.click={on.close()}>"Cancel"</button>
        <button class="primary">"Save"</button>
      </footer>
    </form>
  </dialog.Dialog>
}

view NewOperatorForm() {
  <form
    class="card new-operator"
    on.submit={
      await Server.operators.add(form)
      form.reset()
      Window.focus("new-symbol")
    }
  >
    <Field
      label="Symbol"
      id="new-symbol"
      class="code"
      name="symbol"
      placeholder="|>"
      required
      autocomplete="off"
      autocapitalize="off"
    />
    <Field label="What it does" name="meaning" placeholder="pipe into" required autocomplete="off"/>
    <button class="primary">"Add operator"</button>
  </form>
}
