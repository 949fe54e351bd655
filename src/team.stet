// Everyone's progress, for the editors.
import calls
import server/backend { Now, User }
import ../share/periods { Period }
import ../share/rounds { Round }
import ../share/scores { Score }
import ../share/topics { Topic, TopicKey }
import ./access
import ./progress { Progress, Report }
import ./state { State }
import ./weak_spots

pub data Volunteer {
  key id: Text,
  name: Text,
  score: Score,
  weak: List<Topic>,
  last_practised: Moment?,
}

pub data SharedWeakSpot { topic: Topic, names: List<Text> }

pub data Overview { volunteers: List<Volunteer>, shared: List<SharedWeakSpot>, report: Report }

// Only the report is limited to the period.
export query overview(user: User, db: State, now: Now, period: Period) -> Overview {
  // Marks are never removed, so this mustn't need memory for all of them, or even one person's.
  claim never uses access.history

  course = access.course(db)
  var volunteers = List<Volunteer>(), all_rounds = List<Round>()
  for id, name in access.team(db, user) {
    history = access.history(db, user, id)
    weak = weak_spots.find(history, course).map(spot => spot.topic)
    volunteers.push(Volunteer {
      id,
      name,
      weak,
      score: score_of(history),
      last_practised: last_answer(history),
    })

    all_rounds.append(history)
  }

  all_rounds.sort_by(round => round.marks.first()?.at else now)
  Overview {
    shared: shared_weak_spots(volunteers),
    volunteers,
    report: progress.report_on(all_rounds, period, now),
  }
}

export query volunteer(user: User, db: State, now: Now, id: Text, period: Period) -> Progress {
  if not access.team(db, user).has(id) { fail calls.not_found("There's no such volunteer.") }
  progress.progress_of(db, user, id, period, now)
}

fn score_of(history: [Round]) -> Score {
  Score {
    right: history.sum(round => round.marks.count(mark => mark.is_right)),
    asked: history.sum(round => round.marks.size),
  }
}

fn last_answer(history: [Round]) -> Moment? {
  history.last_where(round => not round.marks.is_empty())?.marks.last()?.at
}

// The topics that two or more people are weak at, with the most widely shared first.
fn shared_weak_spots(volunteers: [Volunteer]) -> List<SharedWeakSpot> {
  var spots = Map<TopicKey, SharedWeakSpot>()
  for person in volunteers {
    for topic in person.weak {
      spots.get_or_insert(topic.key(), SharedWeakSpot { topic, names: [] }).names.push(person.name)
    }
  }

  spots.values().filter(spot => spot.names.size >= 2).sorted_by(spot => -spot.names.size)
}
