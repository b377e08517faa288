// Proposing a table or revising one, with its score shown as it's arranged.
import drafts
import editing { Draft }
import form_state
import router
import widgets/dialog
import ../../share/drafting { Drafting }
import ../../share/levels { Levels, fitted }
import ../../share/poll { counted, score }
import ../../share/precedence { Level }
import ../../src/account
import ../../src/proposals { Details }
import ../../src/standings { Standings }
import ./adviser { Adviser, stop_search }
import ./comparison { Comparison, Contender }
import ./guess_list { GuessList }
import ./layout { Field, Shell }
import ./level_board { LevelBoard }
import ./ranking { PartialScoreNote, Score }
import ./unsaved_tables { Kind, Origin, StartKeeper, UnsavedTables, name_label, start_of, unnamed }

// A table that's on its way can't be called back, so nothing may move its operators. A form that's
// waiting doesn't see to that, since it lets drags through, and buttons too after 30 seconds.
live is_saving =
  not Server.proposals.propose.pending.is_empty() or not Server.proposals.revise.pending.is_empty()

const form_id = "table-form"

// `from` is the id of a table to start from. Without one, all the operators start on one level.
// With `unsaved`, it carries on with that kind of draft, from the start that the draft had.
view ProposeScreen(from: Text = "", unsaved: Kind? = none) at "/propose" in Shell {
  live all = await Server.standings.all()
  live is_inventor = await Server.account.is_inventor()
  live kept = if unsaved is some(kind) { start_of(Origin { kind, id: from }) } else { none }
  live start = @kept?.levels
    else fitted(@all.entries.first_where(it => it.id == from)?.details.levels else [], @all.symbols)

  <title>"Propose a table"</title>
  <header><h1>"Propose a table"</h1></header>
  <UnsavedTables entries={@all.entries} is_locked={@is_saving}/>
  if @all.symbols.is_empty() {
    <p class="empty">"There are no operators to put in order yet."</p>
  } else if unsaved == Kind.revision {
    <Revision
      key={from}
      id={from}
      original={:withdrawn(@kept)}
      standings={@all}
      may_post={@is_inventor}
    />
  } else {
    <NewTable key={from} from={from} start={@start} standings={@all} may_post={@is_inventor}/>
  }
}

view ReviseScreen(id: Text) at "/tables/{id}/revise" in Shell {
  live all = await Server.standings.including(id)
  live is_inventor = await Server.account.is_inventor()

  <title>"Revise your table"</title>
  if @all.entries.first_where(it => it.id == id and it.may_revise) is some(entry) {
    <header><h1>"Revise your table"</h1></header>
    <Revision id={id} original={:saved(entry.details)} standings={@all} may_post={@is_inventor}/>
  } else {
    <h1>"Only its author can revise a table."</h1>
    <a href="/propose?from={id}">"Start your own from it"</a>
  }
}

// ## The two forms
// Each says only how its draft begins and where it's sent. They can't be one, since a form has to
// declare its own draft, and the drafts on people's devices open only in a form that declares it
// just as theirs did. A `Draft<Details?>` would serve both, but couldn't put back a new table.

view NewTable(from: Text, start: Levels, standings: Standings, may_post: Bool) {
  var draft = Draft<Details>.blank().preset((edit new) => new.levels.set(start))
  live origin = Origin { kind: :new_table, id: from }
  live drafting = drafting_of(@draft, none, standings)
  live shown = @drafting.shown()

  <StartKeeper form_id={form_id} origin={@origin} start={unnamed(start)}/>
  <Workbench standings={standings} table_levels={@shown} may_post={may_post}>
    <form
      id={form_id}
      edits={edit @draft}
      key={from}
      on.submit={
        make_ready(edit @draft, @drafting)
        id = await Server.proposals.propose(form)
        form.reset()
        router.push("/tables/{id}")
      }
    >
      <TableFields draft={edit @draft} drafting={@drafting} shown={@shown} standings={standings}/>
      <drafts.Autosave name={@origin.place()}/>
      <footer><ProposeButton/></footer>
    </form>
  </Workbench>
}

// The table that a revision is of. Once that's withdrawn, the revision is proposed as a new table.
type Original = saved(Details) | withdrawn(kept: Details?)

// If the device kept no copy of a withdrawn table, the draft has only its changes to go on.
fn Original.details(self) -> Details {
  match self {
    :saved(details) => details
    :withdrawn(kept) => kept else unnamed([])
  }
}

view Revision(id: Text, original: Original, standings: Standings, may_post: Bool) {
  var draft = Draft.of(original.details())
  live origin = Origin { kind: :revision, id }
  live drafting = drafting_of(@draft, original.details().levels, standings)
  live shown = @drafting.shown()

  <StartKeeper form_id={form_id} origin={@origin} start={original.details()}/>
  <Workbench standings={standings} table_levels={@shown} may_post={may_post}>
    <form
      id={form_id}
      edits={edit @draft}
      key={id}
      on.submit={
        make_ready(edit @draft, @drafting)
        match original {
          :saved(_) => {
            await Server.proposals.revise(id, form)
            router.push("/tables/{id}")
          }
          :withdrawn(_) => {
            // allow(unchecked-edit): It adds a table, and replaces nothing.
            new_id = await Server.proposals.propose(form)
            form.reset()
            router.push("/tables/{new_id}")
          }
        }
      }
    >
      <TableFields draft={edit @draft} drafting={@drafting} shown={@shown} standings={standings}/>
      <drafts.Autosave name={@origin.place()}/>
      <footer>
        match original {
          :saved(_) => {
            <button
              type="button"
              disabled={@is_saving}
              on.click={
                if not await may_discard() { return }
                form.reset()
                router.push("/tables/{id}")
              }
            >
              "Cancel"
            </button>
            <button class="primary">"Save"</button>
          }
          :withdrawn(_) => <ProposeButton/>
        }
      </footer>
    </form>
  </Workbench>
}

// ## What the forms share

// share/drafting.stet says how the levels that a draft holds differ from those on show.
fn drafting_of(draft: Draft<Details>, saved: List<Level>?, standings: Standings) -> Drafting {
  Drafting { held: draft.levels.value() else [], saved, listed: standings.symbols }
}

// A form sends its draft, so that has to hold all that's on show. But a revision that's about to be
// refused for its text mustn't count as placing the operators.
fn make_ready(edit draft: Draft<Details>, drafting: Drafting) {
  stop_search()
  if drafting.saved is none or draft.value() is not none { draft.levels.set(drafting.shown()) }
}

view TableFields(
  edit draft: Draft<Details>,
  drafting: Drafting,
  shown: List<Level>,
  standings: Standings,
) {
  fn move_by_hand(moved: List<Level>) { @draft.levels.set(drafting.held_after(moved)) }

  // The adviser has weighed where every operator goes, so its table places them all, even those
  // that it has left on the extra level.
  fn take_advice(take advised: List<Level>) { @draft.levels.set(advised) }

  <p class="muted">
    "Drag an operator to another level, or between two to start a new one. You can also pick its handle and use the arrow keys."
  </p>
  <fieldset class="arranging" disabled={@is_saving}>
    // The key ends a drag that's under way.
    <LevelBoard key={@is_saving} table_levels={shown} on.change={move_by_hand(value)}/>
    if counted(standings.polls) > 0 {
      <Adviser table_levels={shown} standings={standings} on.change={take_advice(value)}/>
    }
  </fieldset>
  <Field label={name_label} value={edit @draft.title} required autocomplete="off"/>
  <div>
    <label>"Why this order? (optional)" <textarea value={edit @draft.reason}></textarea></label>
  </div>
}

view ProposeButton() { <button class="primary">"Propose this table"</button> }

fn may_discard() -> Bool {
  if not form_state.is_dirty(form_id) { return true }
  await dialog.confirm("Discard your changes?", accept: "Discard them")
}

// Puts the form beside what its table would do.
view Workbench(standings: Standings, table_levels: List<Level>, may_post: Bool, children: view()) {
  live total = counted(standings.polls)

  // The preview is full of links, and an arrangement would be tedious to make again.
  task guard_arrangement {
    run while form_state.is_dirty(form_id)

    await router.ask_before_leaving("Leave without saving this table?")
  }

  <PartialScoreNote polls={standings.polls}/>
  <div class="beside workbench">
    <div class="card">children()</div>
    <div class="stack preview">
      <div class="card stack tally" role="status">
        <Score score={score(table_levels, standings.polls)} total={@total}/>
        if @total > 0 and standings.entries.first() is some(leader) {
          <small class="muted">
            "The best so far is “{leader.details.title}”, with {leader.score}."
          </small>
        }
      </div>
      <GuessList
        table_levels={table_levels}
        polls={standings.polls}
        symbols={standings.symbols}
        may_post={may_post}
      />
      <Comparison
        polls={standings.polls}
        contenders={[Contender { id: "draft", title: "Your table", levels: table_levels }]}
      />
    </div>
  </div>
}
