// The words that phrases are built from. An export that takes `Staff` is only for editors.
import calls { Edit, Seen }
import server/backend { Staff, Tx, User }
import ../share/alphabet
import ../share/course { Exception, Word }
import ./access
import ./spelling
import ./state { State }

pub data ListedWord { key id: Text, word: Word }

export query list(_user: User, db: State) -> List<ListedWord> {
  access.words(db).map((id, word) => ListedWord { id, word })
}

export query one(_user: User, db: State, id: Text) -> ListedWord {
  ListedWord { id, word: access.word(db, id) }
}

// allow(mass-assignment): an editor sets every field of a word.
export mutation add(_editor: Staff, edit db: State, edit tx: Tx, word: Word) -> Text {
  id = tx.new_id()
  db.words.insert(id, checked(db, id, word))
  id
}

// allow(mass-assignment): an editor sets every field of a word.
export mutation update(_editor: Staff, edit db: State, id: Text, change: Edit<Word>) -> Word {
  word = checked(db, id, change.over(access.word(db, id)))
  db.words.put(id, word)
  word
}

// allow(mass-assignment): what was seen is only compared.
export mutation remove(_editor: Staff, edit db: State, seen: Seen<ListedWord>) {
  id = seen.value.id
  seen.check_unchanged(ListedWord { id, word: access.word(db, id) })
  db.words.remove(id)
}

// Returns the word as it should be saved under `id`, or fails with what's wrong with it.
fn checked(db: State, id: Str, typed: Word) -> Word {
  word = Word {
    ..typed,
    text: spelling.welsh(typed.text),
    meaning: spelling.meaning(typed.meaning),
    exceptions: typed.exceptions.map(exception => checked_exception(db, exception)),
  }

  if alphabet.first_letter(word.text) is none {
    fail calls.invalid("Begin the word with a letter of the Welsh alphabet.", field: "text")
  }

  is_listed = access.words(db).any((other_id, other) => {
    other_id != id
      and spelling.is_same(other.text, word.text)
      and spelling.is_same(other.meaning, word.meaning)
  })

  if is_listed {
    fail calls.invalid("That word is already listed with that meaning.", field: "text")
  }

  word
}

fn checked_exception(db: State, typed: Exception) -> Exception {
  if not db.triggers.has(typed.trigger_id) {
    fail calls.invalid(
      "One of those exceptions is for a trigger that has been removed. Remove it too."
    )
  }

  Exception {
    ..typed,
    form: spelling.welsh(typed.form),
    lead: typed.lead.map(lead => spelling.welsh(lead)),
  }
}
