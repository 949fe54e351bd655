// A type of mutation becomes weak when she keeps missing it, whatever the trigger or the letter,
// and stays so until she has got three phrases of it right at the first try.
import ../share/alphabet { Letter }
import ../share/course { Course }
import ../share/mutations { Mutation, type_of }
import ../share/rounds { Mark, Round }
import ../share/topics { answers_to_clear }
import ./evidence
import ./lineage { TracedTrigger, count_as_one, trigger_of }

const slips_to_be_weak = 4

pub data WeakType { mutation: Mutation, right_since: Int }

// Returns the weak types that the course can still test. `history` has the oldest round first.
pub fn find(history: [Round], course: Course) -> List<WeakType> {
  // Each one that's listed is weak, shows how far she has got with it, and can be cleared.
  claim every weak in result {
    evidence.type_recovery(history, weak.mutation) == weak.right_since
      and weak.mutation.has_phrase_in(course)
  }

  // Each one that's weak is listed, unless the course has no phrase of it.
  claim every mutation: Mutation {
    if evidence.type_recovery(history, mutation) is not none and mutation.has_phrase_in(course) {
      any weak in result { weak.mutation == mutation }
    }
  }

  tracker = from_history(history, Mutation.all)
  prove every mutation: Mutation { tracker.trends[Int(mutation)].mutation == mutation }
  tracker.listed(course)
}

// Unlike `find`, this doesn't ask whether the course can still test it.
pub fn is_weak(history: [Round], mutation: Mutation) -> Bool {
  claim result == (evidence.type_recovery(history, mutation) is not none)

  from_history(history, [mutation]).trends[0].right_since is not none
}

// Someone who slips only after one trigger, however it's rewritten or entered again, or only on one
// letter, is never told that a type is weak.
pub proof fn needs_more_than_one_gap(
  history: [Round],
  id: Str,
  letter: Letter,
  mutation: Mutation,
) {
  spec slips_on_one_trigger = every round in history {
    every mark in round.marks { mark.is_right or evidence.comes_from(mark, id) }
  }

  spec slips_on_one_letter = every round in history {
    every mark in round.marks { mark.is_right or mark.phrase.letter == letter }
  }

  claim if slips_on_one_trigger or slips_on_one_letter {
    evidence.type_recovery(history, mutation) is none
  }

  if not history.is_empty() {
    needs_more_than_one_gap(history[..history.size - 1], id, letter, mutation)
  }
}

// Follows one volunteer's weak types as her rounds are added, oldest first.
pub type Tracker { trends: List<Trend> }

pub fn Tracker.new(followed: [Mutation] = Mutation.all) -> Tracker {
  Tracker { trends: followed.map(mutation => Trend { mutation }) }
}

pub fn Tracker.add(edit self, round: Round) {
  for edit trend in @trends { trend.add(round) }
}

pub fn Tracker.listed(self, course: Course) -> List<WeakType> {
  claim every trend in @trends {
    if trend.listed(course) is some(weak) { result.has(weak) }
  }

  @trends.filter_map(trend => trend.listed(course))
}

fn from_history(history: [Round], followed: [Mutation]) -> Tracker {
  claim result.trends.size == followed.size
  claim every i, trend in result.trends { trend.mutation == followed[i] and trend.sums_up(history) }

  var tracker = Tracker(followed)
  for at, round in history {
    invariant tracker.trends.size == followed.size
    invariant every i, trend in tracker.trends {
      trend.mutation == followed[i] and trend.sums_up(history[..at])
    }

    tracker.add(round)
  }

  tracker
}

// How she's doing with one type. `right_since` is none unless it's weak, and `run` is only
// followed until then.
type Trend { mutation: Mutation, run: Run = Run {}, right_since: Int? = none }

spec fn Trend.sums_up(self, history: [Round]) -> Bool {
  @right_since == evidence.type_recovery(history, @mutation)
    and (@right_since is not none
      or identical(@run.marks, evidence.slips_since_right(history, @mutation)))
}

fn Trend.add(edit self, round: Round) {
  // A slip's type could give away its follow-up.
  claim if round.asking is not none { identical(self, old self) }

  claim @mutation == old @mutation
  claim if round.asking is none {
    spec slips = evidence.slips_after(old @run.marks, round.marks, @mutation)
    @right_since == evidence.type_recovery_after(old @right_since, round.marks, slips, @mutation)
      and (@right_since is not none or identical(@run.marks, slips))
  }

  if round.asking is not none { return }

  prove every i, mark in round.marks { i == round.marks.size - 1 or not mark.is_right }
  for at, mark in round.marks {
    invariant @mutation == old @mutation
    invariant @right_since == evidence.count_after(old @right_since, round.marks[..at], @mutation)
    invariant if @right_since is none {
      identical(@run.marks, evidence.slips_after(old @run.marks, round.marks[..at], @mutation))
    }

    if type_of(mark.phrase) != @mutation { continue }
    if mark.is_right {
      @run = Run {}
      if at == 0 and @right_since is some(count) {
        @right_since = if count + 1 < answers_to_clear { count + 1 } else { none }
      }
    } else if @right_since is none {
      @run.add(mark)
    } else {
      @right_since = 0
    }
  }

  if @right_since is none and @run.shows_a_gap() { @right_since = 0 }
}

fn Trend.listed(self, course: Course) -> WeakType? {
  right_since = try @right_since
  if @mutation.has_phrase_in(course) { WeakType { mutation: @mutation, right_since } } else { none }
}

// Her slips of one type since she last got it right. Only the proofs keep the marks themselves.
type Run {
  slips: Int = 0,
  triggers: Set<TracedTrigger> = Set(),
  letters: Set<Letter> = Set(),
  marks: ProofOnly<List<Mark>> = proof_only([]),
}
  claim @slips == @marks.size
  claim every trigger: TracedTrigger {
    @triggers.has(trigger) == @marks.any(it => trigger_of(it) == trigger)
  }
  claim every letter: Letter {
    @letters.has(letter) == @marks.any(it => it.phrase.letter == letter)
  }

fn Run.add(edit self, slip: Mark) {
  claim identical(@marks, old @marks + [slip])

  @slips += 1
  @triggers.add(trigger_of(slip))
  @letters.add(slip.phrase.letter)
  @marks = proof_only(@marks + [slip])
}

fn Run.shows_a_gap(self) -> Bool {
  claim result == evidence.point_at_their_type(@marks)

  @slips >= slips_to_be_weak and @letters.size >= 2 and @has_two_triggers()
}

fn Run.has_two_triggers(self) -> Bool {
  claim result == any a in @marks {
    any b in @marks { not evidence.have_same_trigger(a, b) }
  }

  prove every a in @marks {
    every b in @marks {
      count_as_one(trigger_of(a), trigger_of(b)) == evidence.have_same_trigger(a, b)
    }
  }

  @triggers.any(one => @triggers.any(other => not count_as_one(one, other)))
}
