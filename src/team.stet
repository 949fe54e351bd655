// Everyone's progress, for the editors.
import calls
import server/backend { Now, User }
import ../share/periods { Period }
import ../share/scores { Score }
import ../share/topics { Topic }
import ./access
import ./progress { Progress, Report, ReportTally }
import ./state { State }
import ./weak_list

pub data Volunteer {
  key id: Text,
  name: Text,
  score: Score,
  weak: List<Topic>,
  last_practised: Moment?,
}

pub data SharedWeakSpot { topic: Topic, names: List<Text> }

// `shared` omits what's inside a type, and has the most widely shared first. The grid tints each
// trigger or letter that's shared, even inside a type.
pub data Overview {
  volunteers: List<Volunteer>,
  shared: List<SharedWeakSpot>,
  tinted: List<Topic>,
  report: Report,
}

// Only the report is limited to the period.
export query overview(user: User, db: State, now: Now, period: Period) -> Overview {
  // Marks are never removed, so this mustn't need memory for all of them, or even one person's.
  claim never uses access.history

  course = access.course(db)
  var volunteers = List<Volunteer>(), everyone = ReportTally(period, now)
  var entries = WhoIsWeak {}, spots = WhoIsWeak {}
  for id, name in access.team(db, user) {
    var person = Volunteer { id, name, score: Score {}, weak: [], last_practised: none }
    var tracker = weak_list.Tracker()
    access.each_round(db, user, id, round => {
      everyone.add(round)
      tracker.add(round)
      for mark in round.marks {
        person.score.add(mark.is_right)
        person.last_practised = mark.at
      }
    })

    weak = tracker.weaknesses(course)
    person.weak = weak.arranged().topics()
    for topic in person.weak { entries.add(topic, name) }
    for spot in weak.spots { spots.add(spot.topic, name) }
    volunteers.push(person)
  }

  Overview {
    volunteers,
    shared: entries.shared().sorted_by(spot => -spot.names.size),
    tinted: spots.shared().map(spot => spot.topic),
    report: everyone.report(),
  }
}

export query volunteer(user: User, db: State, now: Now, id: Text, period: Period) -> Progress {
  if not access.team(db, user).has(id) { fail calls.not_found("There's no such volunteer.") }
  progress.progress_of(db, user, id, period, now)
}

type WhoIsWeak { names: Map<Topic, List<Text>> = Map() }

fn WhoIsWeak.add(edit self, topic: Topic, name: Str) { @names.get_or_insert(topic, []).push(name) }

// The topics that two or more people are weak at.
fn WhoIsWeak.shared(self) -> List<SharedWeakSpot> {
  @names.map((topic, names) => SharedWeakSpot { topic, names }).filter(spot => spot.names.size >= 2)
}
