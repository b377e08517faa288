// The tables that someone has begun on this device and hasn't saved. Stet's drafts keep what was
// changed in each. This keeps what it started from, which may since have been revised or withdrawn.
import drafts
import form_state
import router
import storage
import ../../share/levels { Levels }
import ../../src/proposals { Details }
import ../../src/standings { Entry }

pub type Kind = new_table | revision

// `id` is the table that's being revised or was started from, or else it's empty.
pub data Origin { kind: Kind, id: Text }

// The name of its drafts. Devices hold drafts under these names, so they mustn't change.
pub fn Origin.place(self) -> Text {
  match @kind {
    :new_table => "/propose#new table {@id}"
    :revision => "/tables/{@id}/revise#revision"
  }
}

fn origin_of(place: Str) -> Origin? {
  if place.strip_prefix("/propose#new table ") is some(id) {
    return Origin { kind: :new_table, id }
  }

  id = try place.strip_prefix("/tables/")?.strip_suffix("/revise#revision")
  Origin { kind: :revision, id }
}

expect Origin { kind: :new_table, id: "x" }.place() == "/propose#new table x"
expect Origin { kind: :revision, id: "x" }.place() == "/tables/x/revise#revision"

test "a draft's place says where it came from" (origin: Origin) {
  expect origin_of(origin.place()) == origin
}

// The editor's label for a table's name. A draft's texts are stored by their labels, so this
// mustn't change either.
pub const name_label = "Name"

const untitled = "Untitled"

// A start that has only its levels. `Details` can't have a blank name.
pub fn unnamed(table_levels: Levels) -> Details {
  Details { title: untitled, reason: "", levels: table_levels }
}

// By place. Like the drafts, these outlast a sign-out.
live starts = storage.slot("starts of unsaved tables", Map<Text, Details>(), area: :unsent)

// It's none for a draft from before starts were kept.
pub fn start_of(origin: Origin) -> Details? { @starts.value.get(origin.place()) }

// Goes in an editor, and keeps `start` once its form has a draft.
pub view StartKeeper(form_id: Str, origin: Origin, start: Details) {
  // A revision follows its saved table, but a new table stays with the start that it began with.
  live follows = origin.kind is :revision
  live is_begun_here = drafts.all.any(it => it.place == origin.place() and it.status is :editing)

  task keep {
    run while form_state.is_dirty(form_id) and (@follows or @is_begun_here)
    restart on if @follows { some(start) } else { none }

    (place, in_use, kept) = (origin.place(), drafts.all.map(it => it.place), copy start)
    @starts.change(all => {
      all.retain((other, _) => in_use.has(other))
      all[place] = kept
    })
  }
}

// Lists them all, apart from those that the editor on this screen shows or offers by itself.
// `is_locked` says that the editor can't be given another just now.
pub view UnsavedTables(entries: List<Entry>, is_locked: Bool) {
  live others = drafts.all.filter(draft => not draft.has_form)

  if @others.is_empty() { return }
  <div class="card stack unsaved">
    <h2>"Your unsaved tables"</h2>
    <ul class="list" tabindex="-1">
      for draft in @others key draft.id {
        origin = origin_of(draft.place) else continue
        <Row
          draft={draft}
          origin={origin}
          is_locked={is_locked}
          source={entries.first_where(it => it.id == origin.id)?.details.title}
        />
      }
    </ul>
  </div>
}

// `source` is the name of the table that it came from, if that's still there.
view Row(draft: drafts.Summary, origin: Origin, is_locked: Bool, source: Text?) {
  live typed_name =
    draft.unshown.first_where(it => it.label == name_label and not it.text.is_blank())?.text
  live name = @typed_name else start_of(origin)?.title else untitled

  // A link would ask about leaving the table in the editor, but that joins this list.
  fn carry_on() {
    if origin.kind is :revision and source is not none {
      router.push("/tables/{origin.id}/revise")
    } else {
      router.push("/propose?from={origin.id}&unsaved={origin.kind.name}")
    }
  }

  <li>
    <div>
      <strong>{@name}</strong>
      <small>
        {described(origin, source)}
        if draft.status is :sending | :sending_elsewhere | :checking | :may_be_saved {
          ". It was sent, and may have been saved."
        }
      </small>
    </div>
    <button
      class="small"
      aria-label="Carry on with {@name}"
      disabled={is_locked}
      on.click={carry_on()}
    >
      "Carry on"
    </button>
    <button class="ghost small" aria-label="Discard {@name}" on.click={drafts.discard(draft)}>
      "Discard"
    </button>
  </li>
}

fn described(origin: Origin, source: Text?) -> Text {
  if origin.id.is_empty() { return "A new table" }
  title = if source is some(name) { "“{name}”" } else { "a withdrawn table" }
  if origin.kind is :revision { "A revision of {title}" } else { "Started from {title}" }
}
