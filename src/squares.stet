// The answers behind one square of a volunteer's grid.
import server/backend { Now, User }
import ../share/periods { Period }
import ../share/rounds { Mark, Round }
import ../share/scores { Score }
import ./access
import ./grid { Square }
import ./marking { Mistake }
import ./practice { Slip }
import ./state { State }

const answers_shown = 10

// The grid counts a slip while its follow-up is still waiting. Its finished phrase and its type
// could give that away, so they're `held_back`.
pub type Entry = explained(mark: Mark, mistake: Mistake?) | held_back(slip: Slip, at: Moment)

// The score covers all of the square's answers, and `latest` has the newest first.
pub data SquareList { score: Score = Score {}, latest: List<Entry> = [] }

// With no `volunteer_id`, the grid is the caller's own.
export query answers(
  user: User,
  db: State,
  now: Now,
  volunteer_id: Text?,
  square: Square,
  period: Period,
) -> SquareList {
  list_of(access.history(db, user, volunteer_id else user.id), square, period, now)
}

fn list_of(history: [Round], square: Square, period: Period, now: Moment) -> SquareList {
  var list = SquareList {}
  for round in reverse history {
    first = round.marks.first() else continue
    if not period.includes(first.at, now) { continue }

    for mark in reverse round.marks {
      if not square.counts(mark) { continue }
      list.score.add(mark.is_right)
      if list.latest.size < answers_shown { list.latest.push(entry_for(mark, round)) }
    }
  }

  list
}

fn entry_for(mark: Mark, round: Round) -> Entry {
  if round.asking is none {
    :explained(mark, marking.mistake_in(mark))
  } else {
    :held_back(practice.slip_of(mark), mark.at)
  }
}
