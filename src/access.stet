// Who may see what. Queries and mutations get their rows from these functions, and don't test the
// user themselves.
import calls
import ../share/course { Trigger, Word }
import ./state { State }

// ## The course
// Everyone who is signed in may read it.

pub fn triggers(db: State) -> Map<Text, Trigger> { db.triggers.all().to_map() }

pub fn words(db: State) -> Map<Text, Word> { db.words.all().to_map() }

pub fn trigger(db: State, id: Str) -> Trigger {
  db.triggers.get(id) else fail calls.not_found("That trigger has been removed.")
}

pub fn word(db: State, id: Str) -> Word {
  db.words.get(id) else fail calls.not_found("That word isn't in the vocabulary any more.")
}
