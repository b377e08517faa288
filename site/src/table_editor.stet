// Proposing a table or revising one, with its score shown as it's arranged.
import drafts
import editing { Draft }
import form_state
import router
import widgets/dialog
import ../../share/drafting { Drafting }
import ../../share/levels { Levels, fitted }
import ../../share/poll { counted, score }
import ../../share/precedence { Level }
import ../../src/account
import ../../src/proposals { Details }
import ../../src/standings { Standings }
import ./adviser { Adviser, stop_search }
import ./comparison { Comparison, Contender }
import ./guess_list { GuessList }
import ./layout { Field, Shell }
import ./level_board { LevelBoard }
import ./ranking { PartialScoreNote, Score }
import ./unsaved_tables { Kind, Origin, StartKeeper, UnsavedTables, start_of, untitled }

// A table that's on its way can't be called back, so nothing may move its operators. A form that's
// waiting doesn't see to that, since it lets drags through, and buttons too after 30 seconds.
live is_saving =
  not Server.proposals.propose.pending.is_empty() or not Server.proposals.revise.pending.is_empty()

// `from` is the id of a table to start from. Without one, all the operators start on one level.
// With `unsaved`, it carries on with that kind of draft, from the start that the draft had.
view ProposeScreen(from: Text = "", unsaved: Kind? = none) at "/propose" in Shell {
  live all = await Server.standings.all()
  live is_inventor = await Server.account.is_inventor()
  live kept = if unsaved is some(kind) { start_of(Origin { kind, id: from }) } else { none }
  live start = @kept?.levels
    else fitted(@all.entries.first_where(it => it.id == from)?.details.levels else [], @all.symbols)

  <title>"Propose a table"</title>
  <header><h1>"Propose a table"</h1></header>
  <UnsavedTables entries={@all.entries} is_locked={@is_saving}/>
  if @all.symbols.is_empty() {
    <p class="empty">"There are no operators to put in order yet."</p>
  } else if unsaved == Kind.revision {
    <Revision
      key={from}
      id={from}
      saved={@kept else untitled}
      is_withdrawn={true}
      standings={@all}
      may_post={@is_inventor}
    />
  } else {
    <NewTable key={from} from={from} start={@start} standings={@all} may_post={@is_inventor}/>
  }
}

view NewTable(from: Text, start: Levels, standings: Standings, may_post: Bool) {
  var draft = Draft<Details>.blank().preset((edit new) => new.levels.set(start))
  live origin = Origin { kind: :new_table, id: from }
  live drafting = Drafting {
    held: @draft.levels.value() else [],
    saved: none,
    listed: standings.symbols,
  }

  live arranged = @drafting.shown()

  <StartKeeper origin={@origin} start={Details { ..untitled, levels: start }}/>
  <Workbench standings={standings} table_levels={@arranged} may_post={may_post}>
    <form
      id="table-form"
      edits={edit @draft}
      key={from}
      on.submit={
        stop_search()
        @draft.levels.set(@arranged)
        id = await Server.proposals.propose(form)
        form.reset()
        router.push("/tables/{id}")
      }
    >
      <TableFields
        draft={edit @draft}
        table_levels={@arranged}
        standings={standings}
        on.move={@draft.levels.set(@drafting.held_after(value))}
      />
      <drafts.Autosave name={@origin.place()}/>
      <footer><button class="primary">"Propose this table"</button></footer>
    </form>
  </Workbench>
}

view ReviseScreen(id: Text) at "/tables/{id}/revise" in Shell {
  live all = await Server.standings.including(id)
  live is_inventor = await Server.account.is_inventor()

  <title>"Revise your table"</title>
  if @all.entries.first_where(it => it.id == id and it.may_revise) is some(entry) {
    <header><h1>"Revise your table"</h1></header>
    <Revision id={id} saved={entry.details} standings={@all} may_post={@is_inventor}/>
  } else {
    <h1>"Only its author can revise a table."</h1>
    <a href="/propose?from={id}">"Start your own from it"</a>
  }
}

// Once its table is withdrawn, a revision carries on as a new table.
view Revision(
  id: Text,
  saved: Details,
  standings: Standings,
  may_post: Bool,
  is_withdrawn: Bool = false,
) {
  var draft = Draft.of(saved)
  live origin = Origin { kind: :revision, id }
  live drafting = Drafting {
    held: @draft.levels.value() else [],
    saved: saved.levels,
    listed: standings.symbols,
  }

  live arranged = @drafting.shown()

  <StartKeeper origin={@origin} start={saved}/>
  <Workbench standings={standings} table_levels={@arranged} may_post={may_post}>
    <form
      id="table-form"
      edits={edit @draft}
      key={id}
      on.submit={
        stop_search()

        // A Save that's refused for its text mustn't count as placing the operators.
        if @draft.value() is not none { @draft.levels.set(@arranged) }
        if is_withdrawn {
          // allow(unchecked-edit): It adds a table, and replaces nothing.
          new_id = await Server.proposals.propose(form)
          form.reset()
          router.push("/tables/{new_id}")
        } else {
          await Server.proposals.revise(id, form)
          router.push("/tables/{id}")
        }
      }
    >
      <TableFields
        draft={edit @draft}
        table_levels={@arranged}
        standings={standings}
        on.move={@draft.levels.set(@drafting.held_after(value))}
      />
      <drafts.Autosave name={@origin.place()}/>
      <footer>
        if is_withdrawn {
          <button class="primary">"Propose this table"</button>
        } else {
          <button
            type="button"
            disabled={@is_saving}
            on.click={
              if form_state.is_dirty("table-form") {
                is_sure = await dialog.confirm("Discard your changes?", accept: "Discard them")
                if not is_sure { return }
              }

              form.reset()
              router.push("/tables/{id}")
            }
          >
            "Cancel"
          </button>
          <button class="primary">"Save"</button>
        }
      </footer>
    </form>
  </Workbench>
}

// `table_levels` are the draft's as they're shown and saved. The inventor may have changed the
// operators since it began.
view TableFields(
  edit draft: Draft<Details>,
  table_levels: List<Level>,
  standings: Standings,
  on.move: List<Level>,
) {
  <p class="muted">
    "Drag an operator to another level, or between two to start a new one. You can also pick its handle and use the arrow keys."
  </p>
  <fieldset class="arranging" disabled={@is_saving}>
    // The key ends a drag that's under way.
    <LevelBoard key={@is_saving} table_levels={table_levels} on.change={on.move(value)}/>
    if counted(standings.polls) > 0 {
      <Adviser
        table_levels={table_levels}
        standings={standings}
        on.change={@draft.levels.set(value)}
      />
    }
  </fieldset>
  <Field label="Name" value={edit @draft.title} required autocomplete="off"/>
  <div>
    <label>"Why this order? (optional)" <textarea value={edit @draft.reason}></textarea></label>
  </div>
}

// Puts the form beside what its table would do.
view Workbench(standings: Standings, table_levels: List<Level>, may_post: Bool, children: view()) {
  live total = counted(standings.polls)

  // The preview is full of links, and an arrangement would be tedious to make again.
  task guard_arrangement {
    run while form_state.is_dirty("table-form")

    await router.ask_before_leaving("Leave without saving this table?")
  }

  <PartialScoreNote polls={standings.polls}/>
  <div class="beside workbench">
    <div class="card">children()</div>
    <div class="stack preview">
      <div class="card stack tally" role="status">
        <Score score={score(table_levels, standings.polls)} total={@total}/>
        if @total > 0 and standings.entries.first() is some(leader) {
          <small class="muted">
            "The best so far is “{leader.details.title}”, with {leader.score}."
          </small>
        }
      </div>
      <GuessList
        table_levels={table_levels}
        polls={standings.polls}
        symbols={standings.symbols}
        may_post={may_post}
      />
      <Comparison
        polls={standings.polls}
        contenders={[Contender { id: "draft", title: "Your table", levels: table_levels }]}
      />
    </div>
  </div>
}
