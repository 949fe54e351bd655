// The answers behind one square of a volunteer's grid.
import server/backend { Now, User }
import ../share/periods { Period }
import ../share/rounds { Mark, Round }
import ../share/scores { Score }
import ./access
import ./grid { Square, in_square }
import ./marking { Mistake }
import ./practice { Slip }
import ./progress { marks_within }
import ./state { State }

const answers_shown = 10

// The grid counts a slip while its follow-up is still waiting. Its finished phrase and its type
// could give that away, so they're `held_back`.
pub type Entry = explained(mark: Mark, mistake: Mistake?) | held_back(slip: Slip, at: Moment)

// The score covers all of the square's answers, and `latest` has the newest first.
pub data SquareList { score: Score = Score {}, latest: List<Entry> = [] }

// With no `volunteer_id`, the grid is the caller's own.
export query answers(
  user: User,
  db: State,
  now: Now,
  volunteer_id: Text?,
  square: Square,
  period: Period,
) -> SquareList {
  list_of(access.history(db, user, volunteer_id else user.id), square, period, now)
}

fn list_of(history: [Round], square: Square, period: Period, now: Moment) -> SquareList {
  claim is_list_of(result, in_square(marks_within(history, period, now), square))

  // Nothing is explained until its round is over, and nothing is held back after that.
  claim every entry in result.latest {
    any round in history { is_from(entry, round) }
  }

  var list = SquareList {}
  for at, round in reverse history {
    invariant is_list_of(list, in_square(marks_within(history[at..], period, now), square))

    first = round.marks.first() else continue
    if not period.includes(first.at, now) { continue }

    spec later = marks_within(history[at + 1..], period, now)
    for step, mark in reverse round.marks {
      invariant is_list_of(list, in_square(round.marks[step..] + later, square))

      prove round.marks[step..] + later == [mark] + (round.marks[step + 1..] + later)
      prove in_square(round.marks[step..] + later, square)
        == (if square.counts(mark) { [mark] } else { [] })
          + in_square(round.marks[step + 1..] + later, square)
      if not square.counts(mark) { continue }
      list.score.add(mark.is_right)
      if list.latest.size < answers_shown { list.latest.push(entry_for(mark, round)) }
    }
  }

  list
}

fn entry_for(mark: Mark, round: Round) -> Entry {
  claim shows(result, mark) and (result is :explained(_, _)) == (round.asking is none)

  if round.asking is none {
    :explained(mark, marking.mistake_in(mark))
  } else {
    :held_back(practice.slip_of(mark), mark.at)
  }
}

// ## What the claims mean

// It has the score of all these marks, and just the latest ten of them, newest first.
spec fn is_list_of(list: SquareList, marks: [Mark]) -> Bool {
  grid.is_score_of(list.score, marks)
    and list.latest.size == min(10, marks.size)
    and every i, entry in list.latest { shows(entry, marks[marks.size - 1 - i]) }
}

spec fn shows(entry: Entry, mark: Mark) -> Bool {
  match entry {
    :explained(shown, mistake) => shown == mark and mistake == marking.mistake_in(mark)
    :held_back(slip, at) => at == mark.at
      and slip.lead == mark.phrase.lead
      and slip.word == mark.phrase.word.text
      and slip.typed == mark.typed
  }
}

spec fn is_from(entry: Entry, round: Round) -> Bool {
  (entry is :explained(_, _)) == (round.asking is none)
    and any mark in round.marks { shows(entry, mark) }
}
