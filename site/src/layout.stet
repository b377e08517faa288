// What the screens share.
import avatar { Avatar }
import drafts
import icons { Icon }
import router
import widgets/dialog
import widgets/toasts
import ../../src/account
import ./sign_in { SignInAgain }

// Goes around every screen.
pub view Layout(children: view()) {
  <title>"Where the Brackets Go"</title>
  if Server.session_ended { <SignInAgain/> }

  // An invisible screen keeps its typing and its scroll position.
  <div class.signed-out={Server.session_ended}>children()</div>

  // The last title wins, and the screen's may be private.
  if Server.session_ended { <title>"Sign in again"</title> }
}

// Goes around the screens that a visitor may use.
pub view Lobby(children: view()) in Layout { <main class="flow narrow">children()</main> }

// Goes around the screens that need an account.
pub view Shell(children: view()) in Layout {
  live name = await Server.account.my_name()

  task live { await Server.follow_changes() }

  <div class="shell">
    <header>
      <a class="brand" href="/">
        <code class="logo" aria-hidden="true">"(·)"</code>
        "Where the Brackets Go"
      </a>
      <nav>
        <a href="/" aria-current={current("")}><Icon name={icons.house}/>"Overview"</a>
        <a href="/expressions" aria-current={current("expressions")}>
          <Icon name={icons.parentheses}/>"Expressions"
        </a>
        <a href="/tables" aria-current={current("tables")}>
          <Icon name={icons.list_ordered}/>"Tables"
        </a>
        <a href="/operators" aria-current={current("operators")}>
          <Icon name={icons.diff}/>"Operators"
        </a>
      </nav>
      <div class="row">
        <a href="/account" aria-label="Your account"><Avatar name={@name}/></a>
        <button class="ghost" on.click={Server.sign_out("/")}>"Sign out"</button>
      </div>
    </header>
    <main class="flow">
      children()

      // That screen has a list of its own.
      if current("propose") is none { <drafts.UnsavedDrafts/> }
    </main>
  </div>
  <dialog.ConfirmDialog/>
  <toasts.ToastList/>
}

fn current(section: Str) -> Literal? {
  if (router.segments().first() else "") == section { "page" } else { none }
}

// An input and its label. If what's typed is refused, Stet puts the reason after the label, inside
// the div.
pub view Field(label: Str, ...input) {<div><label>{label} <input .../></label></div>}
