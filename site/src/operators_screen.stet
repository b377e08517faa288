// The language's operators, and the inventor's form for adding one.
import ../../src/account
import ../../src/operators { Operator }
import ./layout { Field, Shell }

view OperatorsScreen() at "/" in Shell {
  live listed = await Server.operators.list()
  live is_inventor = await Server.account.is_inventor()

  <title>"Operators"</title>
  <header>
    <hgroup>
      <h1>"Operators"</h1>
      <p>
        "The symbols that go between two values. Their order here says nothing of how they bind."
      </p>
    </hgroup>
  </header>
  if @listed.is_empty() {
    <p class="empty">"No operators have been listed yet."</p>
  }
  <ul class="operators" tabindex="-1">
    for operator in @listed { <OperatorCard operator={operator}/> }
  </ul>
  if @is_inventor { <NewOperatorForm/> }
}

view OperatorCard(operator: Operator) {
  <li>
    <code class="symbol">{operator.symbol}</code>
    <span class="meaning">{operator.meaning}</span>
  </li>
}

view NewOperatorForm() {
  <form
    class="card new-operator"
    on.submit={
      await Server.operators.add(form)
      form.reset()
      Window.focus("new-symbol")
    }
  >
    <Field
      label="Symbol"
      id="new-symbol"
      class="code"
      name="symbol"
      placeholder="|>"
      required
      autocomplete="off"
      autocapitalize="off"
    />
    <Field label="What it does" name="meaning" placeholder="pipe into" required autocomplete="off"/>
    <button class="primary">"Add operator"</button>
  </form>
}
