// The language's name, and what its inventor says about it.
import calls { Edit }
import server/backend { Tx, User }
import ./access
import ./state { Language, Reason, State, Title }

pub data Description { name: Title, about: Reason }

fn description_of(saved: Language) -> Description {
  Description { name: saved.name, about: saved.about }
}

export query description(_: User, db: State) -> Description { description_of(db.language) }

export mutation describe(edit db: State, edit tx: Tx, change: Edit<Description>) -> Description {
  access.check_inventor(tx)
  typed = change.over(description_of(db.language))
  db.language = Language { name: typed.name, about: typed.about }
  typed
}
