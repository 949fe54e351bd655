// The words that phrases are built from.
import server/backend { User }
import ../share/course { Word }
import ./access
import ./state { State }

pub data ListedWord { key id: Text, word: Word }

export query list(user: User, db: State) -> List<ListedWord> {
  access.words(db, user).map((id, word) => ListedWord { id, word })
}
