// A volunteer's weak spots as she's shown them.
import ../share/course { Course }
import ../share/rounds { Round }
import ../share/topics { Topic }
import ./weak_spots { WeakSpot }
import ./weak_types { WeakType }

// The types come first, and then the triggers and letters that are listed by themselves.
pub data WeakList { types: List<WeakType>, alone: List<WeakSpot> }

pub fn of(history: [Round], course: Course) -> WeakList {
  arrange(weak_types.find(history, course), weak_spots.find(history, course))
}

pub fn arrange(types: [WeakType], spots: [WeakSpot]) -> WeakList {
  WeakList { types, alone: spots }
}

// One for each entry.
pub fn WeakList.topics(self) -> List<Topic> {
  @types.map(weak => Topic.mutation(weak.mutation)) + @alone.map(spot => spot.topic)
}
