// When two triggers are the same one. That's asked for three reasons, and each has its own answer.
//
// - Has the editor typed this trigger before? `read_alike` ignores capitals, since she may not type
//   them as she did last time, and a volunteer couldn't tell "Ei (her)" from "ei (her)". It refuses
//   a duplicate, and recognises a removed trigger that's entered again.
// - Which row and weak spot does a mark belong to? Those go by its whole `Part`: the id, and a
//   wording that must `match_exactly`. A mark is shown just as it was earned, so even a new capital
//   starts a new row. So does entering a trigger again, which gives it a new id.
// - Has she slipped after two triggers, as a weak type needs? Rewriting one or entering it again
//   mustn't make it two, so `count_as_one` goes by the ids that it has had. Capitals were already
//   forgiven when those were traced. Marks that share no id have only their saved wording to go by,
//   which must `match_exactly`, as it does for a row.
import ../share/course { Trigger, TriggerWording }
import ../share/phrases { Part }
import ../share/rounds { Mark }
import ./spelling
import ./state { RemovedTrigger, State }

// ## Comparing wordings

pub fn read_alike(one: TriggerWording, other: TriggerWording) -> Bool {
  spelling.is_same(one.text, other.text) and spelling.is_same(one.meaning, other.meaning)
}

pub fn match_exactly(one: TriggerWording, other: TriggerWording) -> Bool { one == other }

// ## Comparing the triggers of marks

// A trigger keeps its id if it's rewritten, and its origins if it's removed and entered again.
pub data TracedTrigger { part: Part, origins: List<Text> }

pub fn trigger_of(mark: Mark) -> TracedTrigger {
  TracedTrigger { part: mark.phrase.trigger, origins: mark.origins }
}

pub fn count_as_one(one: TracedTrigger, other: TracedTrigger) -> Bool {
  other.has_had(one.part.id)
    or one.origins.any(id => other.has_had(id))
    or match_exactly(one.part.wording(), other.part.wording())
}

fn TracedTrigger.has_had(self, id: Str) -> Bool { @part.id == id or @origins.has(id) }

// ## Following a trigger that's removed and entered again

// The id that it was first entered under, unless that's its own. It has several only if several
// triggers were removed with the wording that it was entered with.
pub fn origins(db: State, id: Str) -> List<Text> { db.origins.get(id) else [] }

// It takes over from each removed trigger that last had its Welsh and English.
pub fn enter(edit db: State, id: Str, trigger: Trigger) {
  var inherited = List<Text>()
  for removed_id, removed in db.removed_triggers.all().to_map() {
    if not read_alike(removed.wording(), trigger.wording()) { continue }
    earlier = origins(db, removed_id)
    inherited.append(if earlier.is_empty() { [removed_id] } else { earlier })
    db.removed_triggers.remove(removed_id)
    db.origins.remove(removed_id)
  }

  db.triggers.insert(id, trigger)
  if not inherited.is_empty() { db.origins.insert(id, inherited) }
}

pub fn remove(edit db: State, id: Str, trigger: Trigger) {
  db.triggers.remove(id)
  db.removed_triggers.insert(id, RemovedTrigger { text: trigger.text, meaning: trigger.meaning })
}
