// A volunteer's weak spots as she's shown them, with one entry for a gap that's a whole type.
import ../share/course { Course }
import ../share/rounds { Round }
import ../share/topics { Topic }
import ./weak_spots { WeakSpot }
import ./weak_types { WeakType }

pub data TypeEntry { weak: WeakType, inside: List<WeakSpot> }

// The types come first, and then the triggers and letters that are listed by themselves.
pub data WeakList { types: List<TypeEntry>, alone: List<WeakSpot> }

pub fn of(history: [Round], course: Course) -> WeakList { weaknesses(history, course).arranged() }

// All that she's weak at and the course can still test, before anything is put inside a type.
pub data Weaknesses { types: List<WeakType>, spots: List<WeakSpot> }

pub fn weaknesses(history: [Round], course: Course) -> Weaknesses {
  Weaknesses { types: weak_types.find(history, course), spots: weak_spots.find(history, course) }
}

// Finds the same as her rounds are added, oldest first, for a query that mustn't hold them all.
pub type Tracker { types: weak_types.Tracker, spots: weak_spots.Tracker }

pub fn Tracker.new() -> Tracker {
  Tracker { types: weak_types.Tracker(), spots: weak_spots.Tracker() }
}

pub fn Tracker.add(edit self, round: Round) {
  @types.add(round)
  @spots.add(round)
}

pub fn Tracker.weaknesses(self, course: Course) -> Weaknesses {
  Weaknesses { types: @types.listed(course), spots: @spots.listed(course) }
}

pub fn Weaknesses.arranged(self) -> WeakList {
  claim result.types.map(entry => entry.weak) == @types

  // A type holds just the spots whose missed mutations are all of it, and those aren't by
  // themselves.
  claim every entry in result.types {
    entry.inside == @spots.filter(spot => spot.only_type == entry.weak.mutation)
  }

  claim every spot in result.alone {
    @spots.has(spot) and every weak in @types { spot.only_type != weak.mutation }
  }

  // No weak spot is lost, or has its count toward clearing changed.
  claim every spot in @spots {
    result.alone.has(spot) or any entry in result.types { entry.inside.has(spot) }
  }

  WeakList {
    types: @types.map(weak => TypeEntry {
      weak,
      inside: @spots.filter(spot => spot.only_type == weak.mutation),
    }),
    alone: @spots.filter(spot => @types.all(weak => spot.only_type != weak.mutation)),
  }
}

// One for each entry, so this omits what's inside a type.
pub fn WeakList.topics(self) -> List<Topic> {
  @types.map(entry => Topic.mutation(entry.weak.mutation)) + @alone.map(spot => spot.topic)
}
