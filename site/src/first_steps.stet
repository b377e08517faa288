// What the inventor sees until they've posted an expression.
import ../../src/example

pub view FirstSteps(has_operators: Bool) {
  <div class="card stack">
    <h2>"Get your language ready for readers"</h2>
    <ol>
      <li>
        <a href="/operators">"List its operators"</a>", the symbols that go between two values."
      </li>
      <li><a href="/expressions">"Post some short expressions"</a>" that mix them."</li>
      <li>
        "Send your contributors this page's address, or "<a href="/people">"invite them"</a>"."
      </li>
    </ol>
    if not has_operators {
      <div class="row">
        <button class="primary" on.click={await Server.example.load()}>
          "Start from an example"
        </button>
        <small class="muted">
          "It has ten operators and ten expressions. You can remove any expression until someone reads it."
        </small>
      </div>
    }
  </div>
}
