// What becomes of Nia's marks as the editor rewrites, removes and enters triggers.
import test_tabs { css }
import server/scenarios { kill, start }
import ../share/course { Meaning, Welsh }
import ../share/patterns { Pattern }
import ./helpers/accounts { invited, joined, signed_in }
import ./helpers/editor {
  add_trigger, add_word, change_trigger, id_of_trigger, load_starter_set, remove_trigger,
  two_phrases,
}
import ./helpers/screens { entries_in, grid_in, headline_for, types_in }
import ./helpers/volunteer { miss_a_round, practise }
import ./main { play }
import ./practice
import ./progress
import ./team

with scenarios

fn traced(id: Str, text: Str, origins: List<Text> = []) -> TracedTrigger {
  TracedTrigger { part: Part { id, text, meaning: "your" }, origins }
}

test "capitals are forgiven as a trigger is entered, but not between marks that share no id" {
  (dy, in_capitals) = (traced("1", "dy"), traced("2", "Dy"))
  expect read_alike(dy.part.wording(), in_capitals.part.wording())
  expect not count_as_one(dy, in_capitals)
  expect count_as_one(dy, each(traced("2", "dy"), traced("1", "Dy"), traced("2", "Dy", ["1"])))
}

// ## A model
// Whatever the editor does, a type is weak just when Nia has slipped after two triggers.

// The forms take the first two for the same trigger.
table Wording | text: Welsh | meaning: Meaning {
  your        | "dy"        | "your"
  in_capitals | "Dy"        | "Your"
  thy         | "dy"        | "thy"
  his         | "ei"        | "his"
}

fn Wording.label(self) -> Text { "{@text} ({@meaning})".lower_ascii() }

// The course has one trigger at a time, which all but the first of these remove.
type Change = rewrite(Wording) | enter_again | replace(Wording) | load_starter_set
data Step { change: Change, restarts: Bool, slips: Bool }
type Steps = List<Step> where it.size <= 6

// The model keeps each trigger that was ever entered, and follows each removal to what came of it.
data Entered { wording: Wording, entered_again_as: Int? = none }
data Slip { trigger: Int, wording: Wording }

fn record_entry(edit entered: List<Entered>, wording: Wording) {
  number = entered.size
  for edit removed in entered {
    if removed.entered_again_as is none and removed.wording.label() == wording.label() {
      removed.entered_again_as = number
    }
  }

  entered.push(Entered { wording })
}

fn became(entered: [Entered], earlier: Int, later: Int) -> Bool {
  earlier == later
    or (entered[earlier].entered_again_as is some(next) and became(entered, next, later))
}

// Nia leaves a round unchanged first, and again after each step that says so.
// Returns whether she ends up weak at the type.
fn follow(steps: [Step]) -> Bool {
  ((editor, first), nia) = (two_phrases(), joined("nia"))
  var id = copy first, entered: List<Entered> = [Entered { wording: :your }]
  var slips: List<Slip> = [Slip { trigger: 0, wording: :your }], told: List<Bool> = [false]
  var is_weak = false
  miss_a_round(nia)

  for step in steps {
    last = entered.size - 1
    if step.change is :rewrite(wording) {
      change_trigger(editor, id, it => { (it.text, it.meaning) = (wording.text, wording.meaning) })
      entered[last].wording = wording
    } else {
      remove_trigger(editor, id)
      wording = match step.change {
        :replace(other) => other
        :load_starter_set => Wording.your
        else => entered[last].wording
      }

      id = if step.change is :load_starter_set {
        load_starter_set(editor, triggers: ["dy"], words: ["ci", "pen"])
        id_of_trigger(editor, "dy")
      } else {
        add_trigger(editor, wording.text, wording.meaning, :soft)
      }

      // The set's "ei (his)" was entered and removed too.
      if step.change is :load_starter_set { record_entry(edit entered, :his) }
      record_entry(edit entered, wording)
    }

    if step.restarts {
      kill()
      start([])
    }

    if step.slips {
      miss_a_round(nia)
      slip = Slip { trigger: entered.size - 1, wording: entered[entered.size - 1].wording }
      if slips.any(
        it => it.wording != slip.wording and not became(entered, it.trigger, slip.trigger)
      ) {
        is_weak = true
      }

      slips.push(slip)
      told.insert(0, is_weak)
    }

    // No later change alters a round's headline.
    hers = nia.send(Server.progress.mine(:all_time))
    expect hers.latest_slips.map(it => it.weak_type is not none) == told[..min(6, told.size)]
    expect hers.weak_spots.types.size == Int(is_weak)
    team = editor.send(Server.team.overview(:all_time)).volunteers
    expect team.any(her => her.weak.has(:mutation(:soft))) == is_weak
  }

  is_weak
}

test "a type is weak just when she has slipped after two triggers" (steps: Steps) {
  set_time_limit(5m)
  play(() => { _ = follow(steps) })
}

fn is_weak_after(changes: [Change]) -> Bool {
  follow(List.filled_by(changes.size, i => Step {
    change: changes[i],
    restarts: false,
    slips: i == changes.size - 1,
  }))
}

test "a trigger is followed through changes that she never saw" {
  play(() => {
    changes: List<Change> = each(
      [:rewrite(:thy), :enter_again],
      [:enter_again, :rewrite(:thy)],
      [:replace(:in_capitals), :enter_again, :rewrite(:his), :enter_again],
      [:load_starter_set, :rewrite(:thy)],
      [:rewrite(:thy), :replace(:his), :replace(:thy)],
      // Another trigger was removed with the same wording in between.
      [:rewrite(:thy), :replace(:his), :rewrite(:thy), :enter_again],
    )
    expect not is_weak_after(changes)
  })
}

test "a trigger that has come back and been rewritten leaves its old wording free" {
  play(() => {
    ((editor, dy), nia) = (two_phrases(), joined("nia"))
    remove_trigger(editor, dy)
    change_trigger(editor, add_trigger(editor, "dy", "your", :soft), it => { it.text = "ei" })
    _ = add_trigger(editor, "dy", "your", :soft)
    for _ in 0..2 { miss_a_round(nia) }
    expect nia.send(Server.practice.standing()).weak_spots.types.size == 1
  })
}

test "only the wording that it last had brings a trigger back" {
  play(() => {
    expect is_weak_after([:rewrite(:thy), :enter_again, :rewrite(:his), :replace(:thy)])
  })
}

// ## What she sees

test "a trigger keeps its row and its weak spot if only its letter changes or kinds are changed" {
  play(() => {
    ((editor, dy), nia) = (two_phrases(), joined("nia"))
    practise(nia, :c, ["ci", "pen"])
    change_trigger(editor, dy, trigger => {
      trigger.changes = Pattern.nasal.changes()
      trigger.kinds = [:masculine, :verb]
    })

    practise(nia, :c, ["nghi"])
    later = nia.send(Server.progress.mine(:all_time))
    expect later.report.grid.rows.map(row => row.scores.total.asked) == [3]
    expect later.weak_spots.alone.map(it => (it.topic.label(), it.right_since))
      == [("dy (your)", 1)]
  })
}

test "a trigger's new English starts a new row, and changing it back resumes the old one"
    with test_tabs {
  play(() => {
    (editor, (nia, nia_id)) = (signed_in("admin"), invited("nia"))
    _ = (add_word(editor, "cath", "cat"), add_word(editor, "pont", "bridge"))
    ei = add_trigger(editor, "ei", "his", :soft)
    practise(nia, :c, ["cath", "pont"])

    change_trigger(editor, ei, trigger => {
      trigger.meaning = "her"
      trigger.changes = Pattern.aspirate.changes()
    })

    for _ in 0..3 { practise(nia, :c, ["chath"]) }
    for tab in [
      nia.open_tab("/grid"),
      editor.open_tab("/team/{nia_id}"),
      editor.open_tab("/team"),
    ] {
      expect grid_in(tab)
        == "Trigger All c p ei (her) 3/3 3/3 · ei (his) 0/2 0/1 0/1 All triggers 3/5 3/4 0/1"
      expect tab.texts(css(".topic")) == []
    }

    change_trigger(editor, ei, trigger => {
      trigger.meaning = "his"
      trigger.changes = Pattern.soft.changes()
    })

    expect nia.open_tab("/grid").texts(css(".spots .topic, .spots small"))
      == ["ei (his)", "1 slip · 3 right to clear"]
    expect editor.open_tab("/team").texts(css(".volunteers .topic")) == ["ei (his)"]

    practise(nia, :c, ["gath"])
    expect grid_in(nia.open_tab("/grid")).contains("ei (her) 3/3 3/3 · ei (his) 1/3 1/2 0/1")
  })
}

test "slips after one trigger always name it, even if it's rewritten" with test_tabs {
  play(() => {
    ((editor, dy), nia) = (two_phrases(), joined("nia"))
    for meaning in ["your", "your", "thy", "thy"] {
      change_trigger(editor, dy, trigger => { trigger.meaning = meaning })
      miss_a_round(nia)
      expect headline_for(nia) == "It's the trigger “dy” ({meaning})"
    }

    tab = nia.open_tab("/grid")
    expect types_in(tab) == "soft 0/8 8 0 0" and entries_in(tab) == ["dy (thy)"]
  })
}

test "a trigger that's rewritten, removed and entered again is still one trigger" with test_tabs {
  play(() => {
    ((editor, first), nia) = (two_phrases(), joined("nia"))
    miss_a_round(nia)
    var dy = copy first
    for meaning in ["your, informal", "your, to a friend"] {
      change_trigger(editor, dy, trigger => { trigger.meaning = meaning })
      remove_trigger(editor, dy)
      dy = add_trigger(editor, "dy", meaning, :soft)
      kill()
      start([])

      miss_a_round(nia)
      expect headline_for(nia) == "It's the trigger “dy” ({meaning})"
      expect entries_in(nia.open_tab("/grid")) == ["dy ({meaning})"]
      expect editor.open_tab("/team").texts(css(".volunteers .topic")) == ["dy ({meaning})"]
    }

    // Entering it again still starts a fresh row and weak spot.
    remove_trigger(editor, dy)
    _ = add_trigger(editor, "dy", "your, to a friend", :soft)
    expect entries_in(nia.open_tab("/grid")) == []
    miss_a_round(nia)
    tab = nia.open_tab("/grid")
    expect tab.texts(css(".spots small")) == ["1 slip · 3 right to clear"]
    expect tab.texts(css(".heat td:nth-child(2)")) == ["0/2", "0/2", "0/2", "0/2", "0/8"]
  })
}

test "another trigger that takes a removed one's place is a second trigger" with test_tabs {
  play(() => {
    ((editor, dy), nia) = (two_phrases(), joined("nia"))
    miss_a_round(nia)
    remove_trigger(editor, dy)
    _ = add_trigger(editor, "ei", "his", :soft)
    miss_a_round(nia)
    expect headline_for(nia) == "It's the soft mutation"
  })
}
