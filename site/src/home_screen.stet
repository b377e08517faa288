// The first screen: what to read next, which tables lead, and what readers disagree about.
import editing { Draft }
import icons { Icon }
import widgets/dialog
import ../../share/poll { Poll }
import ../../src/account
import ../../src/language { Description }
import ../../src/standings
import ./brackets { Unbracketed }
import ./figures { Bar, agreement }
import ./first_steps { FirstSteps }
import ./layout { Field, Shell }
import ./ranking { PartialScoreNote, Ranking }

view HomeScreen() at "/" in Shell {
  live described = await Server.language.description()
  live all = await Server.standings.all()
  live is_inventor = await Server.account.is_inventor()
  var is_describing = false

  <header>
    <hgroup>
      <h1>{@described.name}</h1>
      if not @described.about.is_blank() { <p class="about">{@described.about}</p> }
    </hgroup>
    if @is_inventor {
      <button on.click={@is_describing = true}>
        <Icon name={icons.pencil}/>"Describe the language"
      </button>
    }
  </header>
  if @is_describing {
    <DescribeDialog described={@described} on.close={@is_describing = false}/>
  }

  if @all.polls.is_empty() {
    if @is_inventor {
      <FirstSteps has_operators={not @all.symbols.is_empty()}/>
    } else {
      <p class="empty">"The inventor hasn't posted any expressions yet."</p>
    }
    return
  }
  <UpNext polls={@all.polls}/>
  <section class="stack">
    <header>
      <h2>"Leading tables"</h2>
      if @all.entries.is_empty() {
        <a href="/propose">"Propose the first"</a>
      } else {
        <a href="/tables">"Compare them all"</a>
      }
    </header>
    if not @all.entries.is_empty() { <PartialScoreNote polls={@all.polls}/> }
    <Ranking standings={@all} limit={3}/>
  </section>
  <Divisive polls={@all.polls}/>
}

view UpNext(polls: List<Poll>) {
  live done = polls.count(poll => poll.counts())

  <div class="card up-next">
    if polls.first_where(poll => not poll.counts()) is some(next) {
      <h2>"How would you read this?"</h2>
      <p class="next"><Unbracketed expression={next.expression}/></p>
      <a class="button primary" href="/expressions/{next.id}">
        "Put the brackets in"<Icon name={icons.arrow_right}/>
      </a>
    } else {
      <h2>"You're all caught up"</h2>
      <p class="muted">
        "The scores that you see count everyone's readings. Could a table do better?"
      </p>
      <a class="button primary" href="/propose">"Propose a table"</a>
    }
    <div class="done">
      <Bar part={@done} whole={polls.size}/>
      <small class="muted">
        "You've read {@done} of {polls.size.with_noun("expression", "expressions")}."
      </small>
    </div>
  </div>
}

// The expressions whose most common reading has the smallest share.
view Divisive(polls: List<Poll>) {
  live divided = polls.filter(poll => poll.tallies.size > 1).sorted_by(agreement)

  if @divided.is_empty() { return }
  <section class="stack">
    <h2>"Where readers disagree most"</h2>
    <div class="columns">
      for poll in @divided[..min(3, @divided.size)] {
        <a class="card divisive" href="/expressions/{poll.id}">
          <Unbracketed expression={poll.expression}/>
          <Bar part={agreement(poll)} whole={100}/>
          <small class="muted">
            "Read {poll.tallies.size} ways. The most common has {agreement(poll)}%."
          </small>
        </a>
      }
    </div>
  </section>
}

view DescribeDialog(described: Description, on.close) {
  var draft = Draft.of(described)

  <dialog.Dialog aria-label="Describe the language" on.close={on.close()}>
    <form
      edits={edit @draft}
      key={1}
      on.submit={
        await Server.language.describe(form)
        on.close()
      }
    >
      <Field label="Its name" value={edit @draft.name} required autofocus/>
      <div><label>"What it's for" <textarea value={edit @draft.about}></textarea></label></div>
      <footer>
        <button type="button" on.click={on.close()}>"Cancel"</button>
        <button class="primary">"Save"</button>
      </footer>
    </form>
  </dialog.Dialog>
}
