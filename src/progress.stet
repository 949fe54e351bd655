// What a volunteer's marks add up to.
import server/backend { Now, User }
import ../share/periods { Period }
import ../share/rounds { Mark, Round }
import ./access
import ./account
import ./blame
import ./grid { Grid, Tally }
import ./reviews { Review }
import ./state { State }
import ./type_table { TypeRow, TypeTally }
import ./weak_list { WeakList }

const slips_shown = 6

// A slip that was traced to both its trigger and its letter is in both counts.
pub data Report { grid: Grid, types: List<TypeRow>, trigger_slips: Int, letter_slips: Int }

pub data Progress { name: Text, report: Report, weak_spots: WeakList, latest_slips: List<Review> }

export query mine(user: User, db: State, now: Now, period: Period) -> Progress {
  progress_of(db, user, user.id, period, now)
}

pub fn progress_of(db: State, user: User, id: Str, period: Period, now: Moment) -> Progress {
  history = access.history(db, user, id)
  Progress {
    name: account.name_of(db, id),
    report: report_on(history, period, now),
    weak_spots: weak_list.of(history, access.course(db)),
    latest_slips: latest_slips(history),
  }
}

fn latest_slips(history: [Round]) -> List<Review> {
  var latest = List<Review>()
  for at, round in reverse history {
    if latest.size == slips_shown { break }
    if round.asking is none and rounds.cause(round.marks) is not none {
      latest.push(reviews.of_last(history[..at + 1]))
    }
  }

  latest
}

// A round belongs to the period in which its first phrase was answered.
pub fn report_on(history: [Round], period: Period, now: Moment) -> Report {
  // The grid has every mark of those rounds, follow-ups included.
  claim grid.is_grid_of(result.grid, marks_within(history, period, now))
  claim if period is :all_time {
    result.grid.overall.total.asked == history.sum(round => round.marks.size)
  }

  // The table of types has them too, but only once their round is over.
  claim type_table.is_table_of(result.types, finished_within(history, period, now))

  var tally = ReportTally(period, now)
  for at, round in history {
    invariant tally.period == period and tally.now == now
    invariant identical(tally.squares.marks(), marks_within(history[..at], period, now))
    invariant identical(tally.types.marks(), finished_within(history[..at], period, now))
    invariant if period is :all_time {
      tally.squares.marks().size == history[..at].sum(it => it.marks.size)
    }

    tally.add(round)
  }

  tally.report()
}

pub spec fn marks_within(history: [Round], period: Period, now: Moment) -> [Mark] {
  history
    .filter(round => round.marks.first() is some(mark) and period.includes(mark.at, now))
    .flat_map(round => round.marks)
}

pub spec fn finished_within(history: [Round], period: Period, now: Moment) -> [Mark] {
  marks_within(history.filter(round => round.asking is none), period, now)
}

// A report that's added up a round at a time, in any order.
pub type ReportTally {
  period: Period,
  now: Moment,
  squares: Tally = Tally(),
  types: TypeTally = TypeTally(),
  trigger_slips: Int = 0,
  letter_slips: Int = 0,
}

pub fn ReportTally.new(period: Period, now: Moment) -> ReportTally { ReportTally { period, now } }

pub fn ReportTally.add(edit self, round: Round) {
  claim @period == old @period and @now == old @now
  claim identical(@squares.marks(), old @squares.marks() + marks_within([round], @period, @now))
  claim identical(@types.marks(), old @types.marks() + finished_within([round], @period, @now))

  first = round.marks.first() else return
  if not @period.includes(first.at, @now) { return }

  for at, mark in round.marks {
    invariant identical(@squares.marks(), old @squares.marks() + round.marks[..at])

    @squares.add(mark)
  }

  // A slip's type could give away its follow-up.
  if round.asking is not none { return }

  for at, mark in round.marks {
    invariant identical(@types.marks(), old @types.marks() + round.marks[..at])

    @types.add(mark)
  }

  blamed = blame.blamed(round)
  @trigger_slips += blamed.count(topic => topic is :trigger(_))
  @letter_slips += blamed.count(topic => topic is :letter(_))
}

pub fn ReportTally.report(self) -> Report {
  claim grid.is_grid_of(result.grid, @squares.marks())
  claim type_table.is_table_of(result.types, @types.marks())

  Report {
    grid: @squares.grid(),
    types: @types.table(),
    trigger_slips: @trigger_slips,
    letter_slips: @letter_slips,
  }
}
