// Everyone's progress, for the editors.
import calls
import server/backend { Now, User }
import ../share/periods { Period }
import ../share/scores { Score }
import ../share/topics { Topic }
import ./access
import ./progress { Progress, Report, ReportTally }
import ./state { State }
import ./weak_list
import ./weak_spots
import ./weak_types

pub data Volunteer {
  key id: Text,
  name: Text,
  score: Score,
  weak: List<Topic>,
  last_practised: Moment?,
}

pub data SharedWeakSpot { topic: Topic, names: List<Text> }

// The grid tints each trigger or letter that two people are weak at, even inside a type.
pub data Overview {
  volunteers: List<Volunteer>,
  shared: List<SharedWeakSpot>,
  tinted: List<Topic>,
  report: Report,
}

// Only the report is limited to the period.
export query overview(user: User, db: State, now: Now, period: Period) -> Overview {
  // Marks are never removed, so this mustn't need memory for all of them, or even one person's.
  claim never uses access.history

  course = access.course(db)
  var volunteers = List<Volunteer>(), everyone = ReportTally(period, now)
  var people_weak_at = Map<Topic, Int>()
  for id, name in access.team(db, user) {
    var person = Volunteer { id, name, score: Score {}, weak: [], last_practised: none }
    var spots = weak_spots.Tracker(), types = weak_types.Tracker()
    access.each_round(db, user, id, round => {
      everyone.add(round)
      spots.add(round)
      types.add(round)
      for mark in round.marks {
        person.score.add(mark.is_right)
        person.last_practised = mark.at
      }
    })

    listed = spots.listed(course)
    for spot in listed { people_weak_at.get_or_insert(spot.topic, 0) += 1 }
    person.weak = weak_list.arrange(types.listed(course), listed).topics()
    volunteers.push(person)
  }

  Overview {
    shared: shared_weak_spots(volunteers),
    volunteers,
    tinted: people_weak_at.filter((_, count) => count >= 2).keys(),
    report: everyone.report(),
  }
}

export query volunteer(user: User, db: State, now: Now, id: Text, period: Period) -> Progress {
  if not access.team(db, user).has(id) { fail calls.not_found("There's no such volunteer.") }
  progress.progress_of(db, user, id, period, now)
}

// The topics that two or more people are weak at, with the most widely shared first.
fn shared_weak_spots(volunteers: [Volunteer]) -> List<SharedWeakSpot> {
  var spots = Map<Topic, SharedWeakSpot>()
  for person in volunteers {
    for topic in person.weak {
      spots.get_or_insert(topic, SharedWeakSpot { topic, names: [] }).names.push(person.name)
    }
  }

  spots.values().filter(spot => spot.names.size >= 2).sorted_by(spot => -spot.names.size)
}
