// However the editor rewrites, removes and enters triggers, a type is weak just when Nia has
// slipped after two of them.
import server/scenarios { kill, start }
import ../share/course { Meaning, Welsh }
import ./helpers/accounts { joined }
import ./helpers/editor {
  add_trigger, change_trigger, id_of_trigger, load_starter_set, remove_trigger, two_phrases,
}
import ./helpers/volunteer { miss_a_round }
import ./main { play }
import ./practice
import ./progress
import ./team

with scenarios

// The forms take the first two for the same trigger.
table Wording | text: Welsh | meaning: Meaning {
  your        | "dy"        | "your"
  in_capitals | "Dy"        | "Your"
  thy         | "dy"        | "thy"
  his         | "ei"        | "his"
}

fn Wording.label(self) -> Text { "{@text} ({@meaning})".lower_ascii() }

// The course has one trigger at a time, which all but the first of these remove.
type Change = rewrite(Wording) | enter_again | replace(Wording) | load_starter_set
data Step { change: Change, restarts: Bool, slips: Bool }
type Steps = List<Step> where it.size <= 6

// The model keeps each trigger that was ever entered, and follows each removal to what came of it.
data Entered { wording: Wording, entered_again_as: Int? = none }
data Slip { trigger: Int, wording: Wording }

fn record_entry(edit entered: List<Entered>, wording: Wording) {
  number = entered.size
  for edit removed in entered {
    if removed.entered_again_as is none and removed.wording.label() == wording.label() {
      removed.entered_again_as = number
    }
  }

  entered.push(Entered { wording })
}

fn became(entered: [Entered], earlier: Int, later: Int) -> Bool {
  earlier == later
    or (entered[earlier].entered_again_as is some(next) and became(entered, next, later))
}

// Nia leaves a round unchanged first, and again after each step that says so.
// Returns whether she ends up weak at the type.
fn follow(steps: [Step]) -> Bool {
  ((editor, first), nia) = (two_phrases(), joined("nia"))
  var id = copy first, entered: List<Entered> = [Entered { wording: :your }]
  var slips: List<Slip> = [Slip { trigger: 0, wording: :your }], told: List<Bool> = [false]
  var is_weak = false
  miss_a_round(nia)

  for step in steps {
    last = entered.size - 1
    if step.change is :rewrite(wording) {
      change_trigger(editor, id, it => { (it.text, it.meaning) = (wording.text, wording.meaning) })
      entered[last].wording = wording
    } else {
      remove_trigger(editor, id)
      wording = match step.change {
        :replace(other) => other
        :load_starter_set => Wording.your
        else => entered[last].wording
      }

      id = if step.change is :load_starter_set {
        load_starter_set(editor, triggers: ["dy"], words: ["ci", "pen"])
        id_of_trigger(editor, "dy")
      } else {
        add_trigger(editor, wording.text, wording.meaning, :soft)
      }

      // The set's "ei (his)" was entered and removed too.
      if step.change is :load_starter_set { record_entry(edit entered, :his) }
      record_entry(edit entered, wording)
    }

    if step.restarts {
      kill()
      start([])
    }

    if step.slips {
      miss_a_round(nia)
      slip = Slip { trigger: entered.size - 1, wording: entered[entered.size - 1].wording }
      if slips.any(
        it => it.wording != slip.wording and not became(entered, it.trigger, slip.trigger)
      ) {
        is_weak = true
      }

      slips.push(slip)
      told.insert(0, is_weak)
    }

    // No later change alters a round's headline.
    hers = nia.send(Server.progress.mine(:all_time))
    expect hers.latest_slips.map(it => it.weak_type is not none) == told[..min(6, told.size)]
    expect hers.weak_spots.types.size == Int(is_weak)
    team = editor.send(Server.team.overview(:all_time)).volunteers
    expect team.any(her => her.weak.has(:mutation(:soft))) == is_weak
  }

  is_weak
}

test "a type is weak just when she has slipped after two triggers" (steps: Steps) {
  set_time_limit(5m)
  play(() => { _ = follow(steps) })
}

fn is_weak_after(changes: [Change]) -> Bool {
  follow(List.filled_by(changes.size, i => Step {
    change: changes[i],
    restarts: false,
    slips: i == changes.size - 1,
  }))
}

test "a trigger is followed through changes that she never saw" {
  play(() => {
    changes: List<Change> = each(
      [:rewrite(:thy), :enter_again],
      [:enter_again, :rewrite(:thy)],
      [:replace(:in_capitals), :enter_again, :rewrite(:his), :enter_again],
      [:load_starter_set, :rewrite(:thy)],
      [:rewrite(:thy), :replace(:his), :replace(:thy)],
      // Another trigger was removed with the same wording in between.
      [:rewrite(:thy), :replace(:his), :rewrite(:thy), :enter_again],
    )
    expect not is_weak_after(changes)
  })
}

test "a trigger that has come back and been rewritten leaves its old wording free" {
  play(() => {
    ((editor, dy), nia) = (two_phrases(), joined("nia"))
    remove_trigger(editor, dy)
    change_trigger(editor, add_trigger(editor, "dy", "your", :soft), it => { it.text = "ei" })
    _ = add_trigger(editor, "dy", "your", :soft)
    for _ in 0..2 { miss_a_round(nia) }
    expect nia.send(Server.practice.standing()).weak_spots.types.size == 1
  })
}

test "only the wording that it last had brings a trigger back" {
  play(() => {
    expect is_weak_after([:rewrite(:thy), :enter_again, :rewrite(:his), :replace(:thy)])
  })
}
