// What the server saves, and the rules that it follows. Rows are held in memory, and each change is
// synced to a log on disk before the reply is sent.
import server/members
import server/private_rows { Private }
import server/saved_state
import server/store
import ../share/expression { Expression }
import ../share/grouping { Grouping }
import ../share/levels { Levels, bracket_alike, places_just }
import ./meaning { reading_in }
import ./roles { Role }

// A form shows the message that follows each `where`.
pub type UserName = Text
  where not it.is_blank() and it.char_count() <= 100, "Enter a name of up to 100 characters."

pub type Meaning = Text
  where not it.is_blank() and it.char_count() <= 60, "Say what it does, in up to 60 characters."

pub type Title = Text
  where not it.is_blank() and it.char_count() <= 40, "Enter a name of up to 40 characters."

pub type Reason = Text where it.char_count() <= 500, "Keep it to 500 characters."

pub data Language { name: Title = "Our language", about: Reason = "" }

// `position` keeps the operators in the order that they were listed.
pub data Operator { meaning: Meaning, position: Int }

pub data Posted { expression: Expression, at: Moment }

pub data PostedIndexes { text: store.Index<Text>, operator: store.Index<Text> }

pub PostedIndexes is store.Indexes<Text, Posted> {
  fn add_keys(edit self, _id: Text, posted: Posted) {
    claim every symbol: Text {
      @operator.has(symbol)
        == ((old @operator).has(symbol) or posted.expression.operators.has(symbol))
    }

    @text.add_unique(posted.expression.text())
    for symbol in posted.expression.operators { @operator.add(symbol) }
  }
}

// Readings are numbered from 1 as they're given, since a clock can tie or go back. Those from
// before they were numbered have 0.
pub data Reading { grouping: Grouping, number: Size = 0 }

// A table of operators that someone has proposed.
pub data Proposal {
  author_id: Text,
  title: Title,
  reason: Reason,
  levels: Levels,

  // How many readings had been given when it was last saved afresh, so the later ones are those
  // with a higher number. It's none if that was before they were numbered.
  saved_after: Size? = none,
}

pub data ProposalIndexes { author: store.Index<Text> }

pub ProposalIndexes is store.Indexes<Text, Proposal> {
  fn add_keys(edit self, _id: Text, proposal: Proposal) { @author.add(proposal.author_id) }
}

pub type State {
  pub language: Language = Language {},

  // By user id. Show these to others, and not email addresses.
  pub names: store.Table<Text, UserName> = store.Table(),
  pub operators: store.Table<Text, Operator> = store.Table(),  // by symbol
  pub expressions: store.Table<Text, Posted, store.InMemory, PostedIndexes> = store.Table(),

  // The key is the expression's id and then the reader's. A row's owner is its expression, since
  // all who have read that may see it.
  pub readings: store.Table<(Text, Text), Private<Reading>> = store.Table(),
  pub proposals: store.Table<Text, Proposal, store.InMemory, ProposalIndexes> = store.Table(),
}

pub State is store.Tables

pub const database = saved_state.Database<State>.new()

// Users sign in with an email address that they've shown is theirs. Their session is in a cookie.
pub const store_options: saved_state.Options = saved_state.Options {
  members: members.Options {
    token_transport: :cookie,
    names: :confirmed_emails,
    // So that an inventor who leaves can be removed by another.
    top_role: Role.inventor.rank(),
  },
}

pub State is saved_state.Stored {
  keeps_members = true
  keeps_jobs = true
  staff_role = Role.moderator.rank()  // The lowest rank for an export that takes `Staff`.

  // This runs after every change, and nothing is saved if a rule is broken. Each `proved require`
  // also has `stet prove` show that no mutation can break its rule.
  fn rules(before: State, after: State, edit tx: saved_state.Tx) {
    // A new table won't compile until it's listed here.
    State { language, names, operators, expressions, readings, proposals } = after
    (is_staff, is_inventor) = (tx.role >= Role.moderator.rank(), tx.role >= Role.inventor.rank())

    only_own_name = names.all_changes(before.names, (member_id, _, _) => member_id == tx.user_id)
    kept_own_name =
      tx.keeps_rule("only staff can set someone else's name", only_own_name or is_staff)
    proved require kept_own_name

    by_inventor = (language == before.language or is_inventor)
      and operators.all_changes(before.operators, (_, _, _) => is_inventor)
      and expressions.all_changes(before.expressions, (_, _, _) => is_inventor)
    kept_by_inventor = tx.keeps_rule("only the inventor changes the language", by_inventor)
    proved require kept_by_inventor

    never_edited =
      expressions.all_changes(before.expressions, (_, was, now) => was is none or now is none)
    kept_never_edited = tx.keeps_rule("an expression never changes", never_edited)
    proved require kept_never_edited

    are_final = readings.all_old_rows(before.readings, _ => false)
    kept_are_final = tx.keeps_rule("a reading is final", are_final)
    proved require kept_are_final

    are_own = readings.all_changes(before.readings, (key, _, _) => key.1 == tx.user_id)
    kept_are_own = tx.keeps_rule("nobody gives a reading in someone else's name", are_own)
    proved require kept_are_own

    by_author = proposals.all_changes(before.proposals, (_, was, now) => {
      was_theirs = was is none or was?.author_id == tx.user_id
      if now is some(saved) {
        was_theirs and saved.author_id == tx.user_id
      } else {
        was_theirs or is_staff
      }
    })

    kept_by_author =
      tx.keeps_rule("only its author writes a table, though staff may withdraw it", by_author)
    proved require kept_by_author

    are_complete = proposals.all_new_values(
      before.proposals,
      proposal => proposal.levels,
      saved => places_just(saved, operators.all().keys()),
    )
    kept_are_complete =
      tx.keeps_rule("a table is saved with just the listed operators", are_complete)
    proved require kept_are_complete

    are_dated = proposals.all_changes(before.proposals, (_, was, now) => {
      saved = now else return true
      if was is some(earlier)
          and bracket_alike(earlier.levels, saved.levels, operators.all().keys()) {
        saved.saved_after == earlier.saved_after
      } else {
        saved.saved_after == readings.size()
      }
    })

    kept_are_dated =
      tx.keeps_rule("a table is saved afresh just when it's new or brackets differently", are_dated)
    proved require kept_are_dated
  }

  // These are proved too, and a new release tests them on all the rows that it starts with.
  fn invariants(before: State, after: State, edit checks: saved_state.Checks) {
    State { operators, expressions, readings, proposals, .. } = after

    are_listed = expressions.all_new_values(
      before.expressions,
      posted => posted.expression.operators,
      symbols => symbols.all(symbol => operators.has(symbol)),
    )
      and operators.all_changes(
        before.operators,
        (symbol, _, _) => operators.has(symbol) or not after.is_in_use(symbol),
      )
    kept_are_listed = checks.keeps_rule("an expression's operators are listed", are_listed)
    proved require kept_are_listed

    all_fit = readings.all_changes(before.readings, (key, _, reading) => {
      saved = reading else return true
      posted = expressions.get(key.0) else return false
      saved.read(private_rows.read_as(key.0)) is some(given)
        and given.grouping.fits(posted.expression)
    })

    kept_all_fit = checks.keeps_rule("a reading brackets the whole of its expression", all_fit)
    proved require kept_all_fit

    stay_once_read = expressions.all_changes(
      before.expressions,
      (id, _, _) => expressions.has(id) or readings.count_under(id) == 0,
    )
    kept_stay_once_read = checks.keeps_rule("an expression stays once it's read", stay_once_read)
    proved require kept_stay_once_read

    count = readings.size()
    are_counted = readings.all_changes(before.readings, (key, _, reading) => {
      saved = reading else return false
      saved.read(private_rows.read_as(key.0)) is some(given) and given.number <= count
    })

    kept_are_counted = checks.keeps_rule(
      "a reading's number is within the count",
      are_counted and count >= before.readings.size(),
    )
    proved require kept_are_counted

    none_ahead = proposals.all_new_values(
      before.proposals,
      proposal => proposal.saved_after,
      saved_after => (saved_after else 0) <= count,
    )
    kept_none_ahead =
      checks.keeps_rule("a table isn't saved after readings that are yet to come", none_ahead)
    proved require kept_none_ahead

    // A start tests its rows as if they were all new, and that shows them to be valid.
    prove if checks.have_passed() {
      every id: Text {
        if proposals.row(id) is some(saved) and before.proposals.row(id) is none {
          (saved.saved_after else 0) <= count
        }
      }
    }

    prove if checks.have_passed() {
      every key: (Text, Text) {
        if readings.row(key) is some(saved) and before.readings.row(key) is none {
          reading_in(saved).number <= count
        }
      }
    }

    proved require if before.is_valid() and checks.have_passed() { after.is_valid() }
  }
}

// The count of readings can only tell earlier from later if nothing that's saved is ahead of it.
pub spec fn State.is_valid(self) -> Bool {
  count = @readings.count_in(:all)
  (every key: (Text, Text) {
    if @readings.row(key) is some(saved) { reading_in(saved).number <= count }
  })
    and every id: Text {
      if @proposals.row(id)?.saved_after is some(saved_after) { saved_after <= count }
    }
}

pub proof fn new_state_is_valid() { claim State {}.is_valid() }

pub fn State.is_in_use(self, symbol: Str) -> Bool {
  claim result
    == @expressions.entries().any(((_, posted)) => posted.expression.operators.has(symbol))

  @expressions.count_by(it => it.operator, symbol) > 0
}
