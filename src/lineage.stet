// Follows a trigger through being removed and entered again. It gets a new id, and so a fresh row
// and weak spot, but its `origins` keep it one trigger when a type is judged.
import ../share/course { Trigger }
import ./state { RemovedTrigger, State }

// The id that it was first entered under, unless that's its own. It has several only if several
// triggers were removed with the wording that it was entered with.
pub fn origins(db: State, id: Str) -> List<Text> { db.origins.get(id) else [] }

// It takes over from each removed trigger that last had its Welsh and English.
pub fn enter(edit db: State, id: Str, trigger: Trigger) {
  var inherited = List<Text>()
  for removed_id, removed in db.removed_triggers.all().to_map() {
    if not removed.reads_as(trigger) { continue }
    earlier = origins(db, removed_id)
    inherited.append(if earlier.is_empty() { [removed_id] } else { earlier })
    db.removed_triggers.remove(removed_id)
    db.origins.remove(removed_id)
  }

  db.triggers.insert(id, trigger)
  if not inherited.is_empty() { db.origins.insert(id, inherited) }
}

pub fn remove(edit db: State, id: Str, trigger: Trigger) {
  db.triggers.remove(id)
  db.removed_triggers.insert(id, RemovedTrigger { text: trigger.text, meaning: trigger.meaning })
}
