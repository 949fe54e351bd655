// The words that cause mutations. An export that takes `Staff` is only for editors.
import calls { Edit, Seen }
import server/backend { Staff, Tx, User }
import ../share/course { LetterChange, Trigger, TriggerWording }
import ./access
import ./lineage
import ./spelling
import ./state { State }

pub data ListedTrigger { key id: Text, trigger: Trigger }

export query list(_user: User, db: State) -> List<ListedTrigger> {
  access.triggers(db).map((id, trigger) => ListedTrigger { id, trigger })
}

export query one(_user: User, db: State, id: Text) -> ListedTrigger {
  ListedTrigger { id, trigger: access.trigger(db, id) }
}

// allow(mass-assignment): an editor sets every field of a trigger.
export mutation add(_editor: Staff, edit db: State, edit tx: Tx, trigger: Trigger) -> Text {
  id = tx.new_id()
  lineage.enter(edit db, id, checked(db, id, trigger))
  id
}

// allow(mass-assignment): an editor sets every field of a trigger.
export mutation update(_editor: Staff, edit db: State, id: Text, change: Edit<Trigger>) -> Trigger {
  trigger = checked(db, id, change.over(access.trigger(db, id)))
  db.triggers.put(id, trigger)
  trigger
}

// The exceptions that were listed for it go too.
// allow(mass-assignment): what was seen is only compared.
export mutation remove(_editor: Staff, edit db: State, seen: Seen<ListedTrigger>) {
  id = seen.value.id
  trigger = access.trigger(db, id)
  seen.check_unchanged(ListedTrigger { id, trigger })
  lineage.remove(edit db, id, trigger)
  for word_id in db.words.all_with_key(it => it.excepted_after, id).keys() {
    _ = db.words.update(word_id, word => word.exceptions.retain(it => it.trigger_id != id))
  }
}

// Returns the trigger as it should be saved under `id`, or fails with what's wrong with it.
fn checked(db: State, id: Str, typed: Trigger) -> Trigger {
  (text, meaning) = (spelling.welsh(typed.text), spelling.meaning(typed.meaning))

  // Only its meaning tells a volunteer which "ei" or "yn" she's being asked about.
  is_listed = access.triggers(db).any((other_id, other) => {
    other_id != id and lineage.read_alike(other.wording(), TriggerWording { text, meaning })
  })

  if is_listed {
    fail calls.invalid("That trigger is already listed with that meaning.", field: "text")
  }

  changes =
    typed.changes.map(it => LetterChange { ..it, lead: it.lead.map(lead => spelling.welsh(lead)) })
  Trigger { text, meaning, kinds: typed.kinds, changes: changes.sorted_by(it => Int(it.from)) }
}
