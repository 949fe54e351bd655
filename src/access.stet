// Who may see what. Queries and mutations get their rows from these functions, and don't test the
// user themselves.
import calls
import server/backend { User }
import server/private_rows { Private }
import ../share/course { Course, Trigger, Word }
import ../share/rounds { Round }
import ./roles { Role }
import ./state { State }

// ## The course
// Everyone who is signed in may read it.

pub fn course(db: State) -> Course { Course { triggers: triggers(db), words: words(db) } }

pub fn triggers(db: State) -> Map<Text, Trigger> { db.triggers.all().to_map() }

pub fn words(db: State) -> Map<Text, Word> { db.words.all().to_map() }

pub fn trigger(db: State, id: Str) -> Trigger {
  db.triggers.get(id) else fail calls.not_found("That trigger has been removed.")
}

pub fn word(db: State, id: Str) -> Word {
  db.words.get(id) else fail calls.not_found("That word isn't in the vocabulary any more.")
}

// ## Marks
// A volunteer sees her own, and an editor sees everyone's.

const not_yours = "Only an editor can see someone else's marks."

fn is_editor(user: User) -> Bool { user.role >= Role.editor.rank() }

fn may_see(user: User, volunteer_id: Str) -> Bool { user.id == volunteer_id or is_editor(user) }

pub fn open(user: User, stored: Private<Round>) -> Round? {
  claim (result is not none) == (stored.owner == user.id or user.role >= Role.editor.rank())
  claim if result is some(round) { identical(round, state.inside(stored)) }

  if not may_see(user, stored.owner) { return none }
  stored.read(private_rows.read_as(stored.owner))
}

pub fn round(db: State, user: User, volunteer_id: Str, number: Int) -> Round {
  claim if succeeds {
    identical(result, state.inside(db.rounds.row((volunteer_id, number))))
  }

  if db.rounds.get((volunteer_id, number)) is some(stored) and open(user, stored) is some(found) {
    return found
  }

  fail calls.not_found("You haven't been asked that phrase.")
}

// A volunteer's rounds, oldest first.
pub fn history(db: State, user: User, volunteer_id: Str) -> List<Round> {
  if not may_see(user, volunteer_id) { fail calls.forbidden(not_yours) }

  db.rounds.all().under(volunteer_id).values().filter_map(stored => open(user, stored))
}

// The same rounds, one at a time, for a query that mustn't hold them all.
pub fn each_round(db: State, user: User, volunteer_id: Str, visit: fn(Round)) {
  if not may_see(user, volunteer_id) { fail calls.forbidden(not_yours) }

  for row in db.rounds.all().under(volunteer_id) {
    if open(user, row.value()) is some(found) { visit(found) }
  }
}

// The user's own newest round, and its number.
pub fn latest_round(db: State, user: User) -> (Int, Round)? {
  for row in db.rounds.all().under(user.id).reversed().limit(1) {
    return (row.key().1, try open(user, row.value()))
  }

  none
}

// Everyone's name, by id. Editors practise too, so they're among them.
pub fn team(db: State, user: User) -> Map<Text, state.UserName> {
  if not is_editor(user) { fail calls.forbidden(not_yours) }
  db.names.all().to_map()
}
