// What a volunteer's marks add up to.
import server/backend { Now, User }
import ../share/periods { Period }
import ../share/rounds { Mark, Round }
import ./access
import ./account
import ./grid { Grid }
import ./state { State }
import ./weak_spots { WeakSpot }

const slips_shown = 6

// A slip that was traced to both its trigger and its letter is in both counts.
pub data Report { grid: Grid, trigger_slips: Int, letter_slips: Int }

pub data Progress {
  name: Text,
  report: Report,
  weak_spots: List<WeakSpot>,
  latest_slips: List<List<Mark>>,
}

export query mine(user: User, db: State, now: Now, period: Period) -> Progress {
  progress_of(db, user, user.id, period, now)
}

pub fn progress_of(db: State, user: User, id: Str, period: Period, now: Moment) -> Progress {
  history = access.history(db, user, id)
  slips = history.filter(round => round.asking is none and rounds.cause(round.marks) is not none)
  Progress {
    name: account.name_of(db, id),
    report: report_on(history, period, now),
    weak_spots: weak_spots.find(history, access.course(db)),
    latest_slips: slips[max(0, slips.size - slips_shown)..].reversed().map(round => round.marks),
  }
}

// A round belongs to the period in which its first phrase was answered.
pub fn report_on(history: [Round], period: Period, now: Moment) -> Report {
  // The grid has every mark of those rounds, follow-ups included.
  spec counted =
    history.filter(round => round.marks.first() is some(mark) and period.includes(mark.at, now))
  claim grid.is_grid_of(result.grid, counted.flat_map(round => round.marks))
  claim if period is :all_time {
    result.grid.overall.total.asked == history.sum(round => round.marks.size)
  }

  within =
    history.filter(round => round.marks.first() is some(mark) and period.includes(mark.at, now))
  prove if period is :all_time {
    within.sum(round => round.marks.size) == history.sum(round => round.marks.size)
  }

  prove within.flat_map(round => round.marks).size == within.sum(round => round.marks.size)
  blamed = within.flat_map(weak_spots.blamed)
  Report {
    grid: grid.tally(within.flat_map(round => round.marks)),
    trigger_slips: blamed.count(topic => topic is :trigger(_)),
    letter_slips: blamed.count(topic => topic is :letter(_)),
  }
}
