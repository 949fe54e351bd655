// The drill. The server chooses each phrase and marks each answer, and the page only shows them.
import calls
import random { Rng }
import server/backend { Tx, User }
import server/private_rows { Private }
import ../share/course { Course }
import ../share/phrases { Part, Phrase }
import ../share/rounds { Mark, Round, Side }
import ../share/topics { Topic }
import ./access
import ./follow_ups
import ./lineage
import ./marking
import ./openers
import ./reviews { Review }
import ./spelling
import ./state { State }
import ./weak_list { WeakList }

pub type Answer = Text where it.char_count() <= 130, "That's too long to be the answer."

// Names one question, so that a late or repeated answer can't be taken for the next one's.
pub data Turn { round: Int, step: Int }

pub data Slip { lead: Text, word: Text, typed: Text }

// No right answer is sent until the round is over, since it would often give away the follow-up's.
pub data Question {
  turn: Turn,
  trigger: Part,
  word: Part,
  lead: Text,
  slips: List<Slip>,
  swapped: Side?,
}

// A question is `withdrawn` if an editor changes it before it's answered. It comes back if the
// change is undone before she goes on, so the right answers are still kept from her.
pub type Stage = no_phrases | ready | asking(Question) | over(Review) | withdrawn(List<Slip>)

export query stage(user: User, db: State) -> Stage {
  course = access.course(db)
  (number, round) = access.latest_round(db, user) else (0, Round {})
  if round.asking is some(phrase) and is_current(phrase, course) {
    return :asking(question(number, round.marks, phrase))
  }

  if course.triggers.all((id, _) => phrases.with_trigger(course, id).is_empty()) {
    return :no_phrases
  }

  if round.asking is not none { return :withdrawn(round.marks.map(slip_of)) }
  first = round.marks.first() else return :ready

  // Only a slip's headline depends on her earlier rounds.
  :over(reviews.of_last(if first.is_right { [round] } else { access.history(db, user, user.id) }))
}

fn is_current(phrase: Phrase, course: Course) -> Bool {
  phrases.find(course, phrase.trigger.id, phrase.word.id) == phrase
}

fn question(round: Int, marks: [Mark], phrase: Phrase) -> Question {
  Question {
    turn: Turn { round, step: marks.size },
    trigger: phrase.trigger,
    word: phrase.word,
    lead: phrase.lead,
    slips: marks.map(slip_of),
    swapped: marks.last().map(slip => rounds.swapped(slip.phrase, phrase)),
  }
}

pub fn slip_of(mark: Mark) -> Slip {
  Slip { lead: mark.phrase.lead, word: mark.phrase.word.text, typed: mark.typed }
}

// `run` is how many rounds in a row she has just got right at the first try.
pub data Standing { weak_spots: WeakList, run: Int }

export query standing(user: User, db: State) -> Standing {
  history = access.history(db, user, user.id)
  first_tries = history.filter_map(round => round.marks.first()?.is_right)
  Standing {
    weak_spots: weak_list.of(history, access.course(db)),
    run: first_tries.reversed().find(false) else first_tries.size,
  }
}

// Begins a round, unless a question is already waiting. A new focus replaces an opening question,
// but never a follow-up.
// allow(mass-assignment): the focus is only compared.
export mutation start(user: User, edit db: State, edit tx: Tx, focus: Topic?) {
  course = access.course(db)
  (number, latest) = access.latest_round(db, user) else (0, Round {})
  if latest.asking is some(phrase) {
    is_wanted = not latest.marks.is_empty() or focus?.covers(phrase) != false
    if is_wanted and is_current(phrase, course) { return }
    save(edit db, tx, number, Round { marks: access.round(db, user, tx.user_id, number).marks })
  }

  var rng = generator(tx)
  opener = openers.choose(course, access.history(db, user, user.id), focus, edit rng)
    else fail calls.invalid("There are no phrases to practise that with.")
  db.rounds.insert((tx.user_id, number + 1), new_round(tx, opener))
}

// An empty answer says that she doesn't know.
export mutation answer(user: User, edit db: State, edit tx: Tx, turn: Turn, typed: Answer) {
  spec before = state.inside(old db.rounds.row((tx.user_id, turn.round)))

  // It's accepted exactly when her question is waiting, is still in the course and isn't misspelt.
  claim if (old db.rounds.row((tx.user_id, turn.round)))?.owner == user.id {
    succeeds
      == (before.asking is some(phrase)
        and before.marks.size == turn.step
        and is_current(phrase, old access.course(db))
        and marking.judge(phrase, typed) is not :misspelt)
  }

  // What's saved is what she typed, under the question that she was answering.
  claim if succeeds {
    state.inside(db.rounds.row((tx.user_id, turn.round))).marks.get(turn.step) is some(saved)
      and before.asking == saved.phrase
      and saved.typed == spelling.tidy(typed)
      and saved.origins == old lineage.origins(db, saved.phrase.trigger.id)
  }

  // The round then waits on its best follow-up, or is over.
  claim if succeeds {
    spec after = state.inside(db.rounds.row((tx.user_id, turn.round)))
    follow_ups.is_best_next(after.marks, old access.course(db), after.asking)
  }

  (course, round) = (access.course(db), access.round(db, user, tx.user_id, turn.round))
  phrase = waiting_phrase(round, turn, course)
  verdict = marking.judge(phrase, typed)
  if verdict is :misspelt {
    fail calls.invalid(
      "Only the start of “{phrase.word.text}” can change, so check how you've spelt the rest.",
      field: "typed",
    )
  }

  mark = Mark {
    phrase,
    typed: spelling.tidy(typed),
    is_right: verdict is :right,
    at: tx.now,
    origins: lineage.origins(db, phrase.trigger.id),
  }

  var rng = generator(tx)
  save(edit db, tx, turn.round, with_mark(round, mark, course, edit rng))
}

// The claims from here on are steps toward proving the rules about marks in state.stet.
fn with_mark(round: Round, take mark: Mark, course: Course, edit rng: Rng) -> Round {
  claim state.keeps_marks(round, result)
  claim if round.asking == mark.phrase { state.marks_only_what_was_asked(round, result) }
  claim result.marks.size == round.marks.size + 1
    and identical(result.marks[round.marks.size], old mark)
  claim follow_ups.is_best_next(result.marks, course, result.asking)
  claim if round.asking == mark.phrase and is_current(mark.phrase, course) {
    state.stays_well_played(round, result)
  }

  var marks = round.marks
  marks.push(mark)
  Round { asking: follow_ups.after(marks, course, edit rng), marks }
}

fn new_round(tx: Tx, take opener: Phrase) -> Private<Round> {
  claim result.owner == tx.user_id and state.inside(result).marks.is_empty()
  claim state.inside(result).is_well_played()

  Private(tx.user_id, Round { asking: opener })
}

fn waiting_phrase(round: Round, turn: Turn, course: Course) -> Phrase {
  claim if succeeds { round.asking == result and is_current(result, course) }

  if round.asking is some(phrase) and round.marks.size == turn.step {
    if is_current(phrase, course) { return phrase }
    fail calls.invalid("The editor has just changed that phrase, so your answer wasn't marked.")
  }

  fail calls.invalid("You've already moved on from that phrase, perhaps on another screen.")
}

fn save(edit db: State, tx: Tx, number: Int, take round: Round) {
  proved require state.keeps_marks(state.inside(db.rounds.row((tx.user_id, number))), round)
  claim identical(state.inside(db.rounds.row((tx.user_id, number))), old round)
  claim state.keeps_marks(
    state.inside(old db.rounds.row((tx.user_id, number))),
    state.inside(db.rounds.row((tx.user_id, number))),
  )

  db.rounds.put((tx.user_id, number), Private(tx.user_id, round))
}

// The next phrase is no secret, so the time makes a good enough seed.
fn generator(tx: Tx) -> Rng { random.new(tx.now.ms()) }
