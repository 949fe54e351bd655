// Who may see what. Queries and mutations get their rows from these functions, and don't test the
// user themselves.
import calls
import server/backend { User }
import ../share/course { Word }
import ./state { State }

// Everyone who is signed in may read the vocabulary.
pub fn words(db: State, _user: User) -> Map<Text, Word> { db.words.all().to_map() }

pub fn word(db: State, id: Str) -> Word {
  db.words.get(id) else fail calls.not_found("That word isn't in the vocabulary any more.")
}
