import test_tabs { css }
import server/scenarios { TestClient }
import ../share/alphabet { Letter }
import ../share/patterns { Pattern }
import ./helpers/accounts { joined }
import ./helpers/editor { add_trigger, add_word, change_trigger, small_course }
import ./helpers/samples { history_of, marks_of, mixed_course, three_slips }
import ./helpers/screens { check, entries_in, grid_in, halves, inside_in, types_in }
import ./helpers/volunteer {
  aspirate, blamed_in, miss, miss_a_round, nia_without_the_aspirate, practise,
}
import ./main { play }
import ./practice

with scenarios

test "a weak type leads her list, and she practises it by itself until it clears" with test_tabs {
  play(() => {
    ((editor, _, _), nia) = (small_course(), nia_without_the_aspirate())
    _ = add_trigger(editor, "dy", "your", :soft)
    tab = nia.open_tab("/grid")
    expect entries_in(tab).first() == "aspirate mutation"

    tab.click("Practise aspirate mutation")
    expect tab.texts(css(".focus .topic")) == ["aspirate mutation"]
    for right in 0..12 {
      expect tab.texts(css(".spots .of-mutation + small"))
        == if right < 3 { ["{3 - right} right to clear"] } else { [] }
      (trigger, word) = halves(tab)
      expect trigger != "dy"
      check(tab, if word == "ci" { "chi" } else { "phen" })
      tab.click("Next phrase")
    }
  })
}

test "a fourth slip counts for nothing while its follow-up waits, and that can put her right"
    with test_tabs {
  play(() => {
    ((editor, _, _), mair) = (small_course(), joined("mair"))
    miss_a_round(mair)
    miss(mair)
    for tab in [mair.open_tab("/grid"), editor.open_tab("/team")] {
      expect tab.count(css(".of-mutation")) == 0 and types_in(tab) == "aspirate 0/3 3 0 0"
      expect grid_in(tab).contains("All triggers 0/4")
    }

    aspirate(mair)
    tab = mair.open_tab("/")
    expect tab.has_text(css(".finding h2"), "It's the trigger")
      or tab.has_text(css(".finding h2"), "It's the letter")
    expect tab.count(css(".of-mutation")) == 0
    expect types_in(mair.open_tab("/grid")) == "aspirate 1/5 4 0 0"
  })
}

test "a withdrawn round counts toward a type once she goes on" with test_tabs {
  play(() => {
    ((editor, a, tri), nia) = (small_course(), joined("nia"))
    miss_a_round(nia)
    miss(nia)
    for id in [a, tri] {
      change_trigger(editor, id, trigger => { trigger.meaning = "-" })
    }

    tab = nia.open_tab("/")
    expect tab.has_text(css(".drill"), "so it won't be marked")
    expect tab.count(css(".of-mutation")) == 0
    tab.click("Next phrase")
    expect entries_in(tab).first() == "aspirate mutation"
  })
}

fn list_after(history: [Round]) -> Text {
  var tracker = Tracker()
  for round in history { tracker.add(round) }
  expect tracker.weaknesses(mixed_course()) == weaknesses(history, mixed_course())

  list = of(history, mixed_course())
  types = list.types.map(entry => {
    "{entry.weak.mutation.name} [{entry.inside.map(it => it.topic.label()).join(", ")}]"
  })

  (types + list.alone.map(it => it.topic.label())).join(", ")
}

// These make the soft mutation weak, and blame "dy" and p.
const no_soft: [Str] = [three_slips, "-dy cath"]

test "a trigger or a letter is inside a type only if it has missed mutations, all of that type" {
  (played, expected) = each(
    ("-ei cath, -ei pen", "soft [dy (dy), p, ei (ei)]"),
    ("-fy cath, -fy pen", "soft [dy (dy), p], fy (fy)"),
    ("-ei afal, +dy afal", "soft [dy (dy), p], ei (ei)"),
    ("-dy afal, +ei afal", "soft [dy (dy), p]"),
    ("-dy gêm, -dy gardd, +ei gardd", "soft [dy (dy), p]"),
    ("-dy pen, -fy pen", "soft [dy (dy)], p"),
  )
  expect list_after(history_of(no_soft + [played])) == expected
}

test "a missed mutation that has no type keeps its spot outside, until that clears" {
  var marks = marks_of("-dy pen, +dy afal")
  marks[0].phrase.basis = :changed("f")
  marks[1].phrase.basis = :changed("b")
  earlier: List<Round> = [Round { marks }]
  expect list_after(earlier + history_of(no_soft)) == "soft [dy (dy)], p"
  expect list_after(earlier + history_of(["+fy pen", "+fy pen", "+fy pen"] + no_soft))
    == "soft [dy (dy), p]"
}

test "a spot inside a type clears as before, and is by itself again if the type clears first" {
  expect list_after(history_of(no_soft + ["+fy pen", "+a pen", "+fy pen"])) == "soft [dy (dy)]"
  expect list_after(history_of(no_soft + ["+ei cath", "+ei cath", "+ei cath"])) == "dy (dy), p"
}

test "one gap is one entry, with every weak trigger and letter inside it" with test_tabs {
  play(() => {
    (_, nia) = (small_course(), joined("nia"))
    miss_a_round(nia)
    expect entries_in(nia.open_tab("/")).sorted() == blamed_in(nia) and blamed_in(nia).size == 2

    miss_a_round(nia)
    tab = nia.open_tab("/grid")
    expect entries_in(tab) == ["aspirate mutation"] and tab.is_visible("3 right to clear")
    expect inside_in(tab).sorted() == blamed_in(nia)
    expect tab.texts(css(".heat .topic")).sorted() == blamed_in(nia)
    expect types_in(tab) == "aspirate 0/6 6 0 0"
    expect tab.texts(css(".stats dd")) == ["6", "0%", "2", "2"]

    tab.click("Practise {blamed_in(nia)[0]}")
    expect tab.texts(css(".focus .topic")) == blamed_in(nia)[..1]
  })
}

test "what was inside a type is by itself while the course has no phrase of it" with test_tabs {
  play(() => {
    ((editor, a, tri), nia) = (small_course(), nia_without_the_aspirate())
    before = nia.send(Server.practice.standing()).weak_spots
    _ = add_trigger(editor, "dy", "your", :soft)
    for id in [a, tri] {
      change_trigger(editor, id, it => { it.changes = Pattern.soft.changes() })
    }

    tab = nia.open_tab("/grid")
    expect entries_in(tab).sorted() == blamed_in(nia) and inside_in(tab) == []
    expect types_in(tab) == "aspirate 0/6 6 0 0"

    change_trigger(editor, tri, it => { it.changes = Pattern.aspirate.changes() })
    expect nia.send(Server.practice.standing()).weak_spots == before
  })
}

// She wrongly puts an h before the word, and gets the follow-up right.
fn slip_on_vowel(volunteer: TestClient, vowel: Letter) {
  practise(volunteer, vowel, ["h{vowel.name}n"])
  aspirate(volunteer)
}

test "above a grid, the first four entries are shown until she asks for all" with test_tabs {
  play(() => {
    ((editor, _, _), team) = (small_course(), [joined("nia"), joined("mair")])
    for volunteer in team {
      for _ in 0..2 { miss_a_round(volunteer) }
    }

    for vowel in [Letter.a, :e, :i, :o] {
      expect not team[0].open_tab("/grid").is_visible("Show all")
      expect not editor.open_tab("/team").is_visible("Show all")
      _ = add_word(editor, "{vowel.name}n", "-")
      for volunteer in team { slip_on_vowel(volunteer, vowel) }
    }

    all: List<Text> = ["aspirate mutation", "a", "e", "i", "o"]
    drill = team[0].open_tab("/")
    expect entries_in(drill) == all and not drill.is_visible("Show all")

    hers = editor.open_tab("/team")
    hers.click("nia")
    for tab in [team[0].open_tab("/grid"), hers, editor.open_tab("/team")] {
      expect entries_in(tab) == all[..4]
      tab.click("Show all")
      expect entries_in(tab) == all
      tab.click("Show fewer")
      expect entries_in(tab) == all[..4]
    }
  })
}
