import test_tabs { css }
import server/scenarios { TestClient }
import ./helpers/accounts { joined, signed_in }
import ./helpers/editor { add_trigger, add_word, change_word, remove_trigger, small_course }
import ./helpers/samples { history_of, three_slips }
import ./helpers/screens { check, entries_in, explained, grid_in, headline_for, types_in }
import ./helpers/volunteer { aspirate, miss, miss_a_round, reply }
import ./main { play }

with scenarios

test "a slip's explanation names its type, and what she did in its place" with test_tabs {
  play(() => {
    (editor, nia) = (signed_in("admin"), joined("nia"))
    _ = (add_trigger(editor, "ei", "her", :aspirate), add_word(editor, "cath", "cat"))
    reason = "After ei (her), c becomes ch. That's the aspirate mutation."
    answers: List<(Text, Text)> = [
      ("cath", " You left it unchanged."),
      ("ei Gath", " You used the soft mutation."),
      ("nghath", " You used the nasal mutation."),
      ("ghath", ""),
      ("", ""),
      ("chath", ""),
    ]

    for (typed, told) in answers {
      reply(nia, typed)
      expect explained(nia.open_tab("/")).join(" ") == "{reason}{told}"
    }

    expect explained(nia.open_tab("/grid")).filter(it => it != reason)
      == ["You used the nasal mutation.", "You used the soft mutation.", "You left it unchanged."]
  })
}

test "she's told what she used where the phrase has no type" with test_tabs {
  play(() => {
    (editor, nia) = (signed_in("admin"), joined("nia"))
    reason = if each(true, false) {
      _ = add_trigger(editor, "dy", "your", :soft)
      change_word(editor, add_word(editor, "gêm", "game"), word => { word.never_mutates = true })
      reply(nia, "dy êm")
      "After dy (your), gêm is an exception."
    } else {
      _ = (add_trigger(editor, "tair", "three", :no_mutation), add_word(editor, "cath", "cat"))
      reply(nia, "tair gath")
      "After tair (three), c doesn't change."
    }

    expect explained(nia.open_tab("/")) == [reason, "You used the soft mutation."]
    expect types_in(nia.open_tab("/grid")) == ""
  })
}

test "a slip that has no follow-up has no clear cause, and makes nothing weak" with test_tabs {
  play(() => {
    (editor, nia) = (signed_in("admin"), joined("nia"))
    _ = (add_trigger(editor, "dy", "your", :soft), add_word(editor, "chwaer", "sister"))
    tab = nia.open_tab("/")
    tab.click("Start practising")
    check(tab, "ghwaer")
    expect tab.texts(css(".finding h2, .finding p"))
      == ["No clear cause this time", "These phrases can't tell the trigger and the letter apart."]
    expect explained(tab) == ["After dy (your), the single letter ch doesn't change."]

    tab.click("My grid")
    expect entries_in(tab) == []
    expect grid_in(tab) == "Trigger All ch dy (your) 0/1 0/1 All triggers 0/1 0/1"
  })
}

fn type_in_headline(played: [Str]) -> Mutation? { of_last(history_of(played)).weak_type }

test "the headline names a weak type if it's all that she missed, and she got none of it right" {
  last = each(three_slips, "-dy cath", "-dy cath, +a cath", "-dy cath, +dy afal")
  expect type_in_headline([three_slips, last]) == :soft
  expect type_in_headline([last]) is none

  // It's still weak, though her run of slips has ended.
  expect type_in_headline([three_slips, three_slips, "+dy pen", last]) == :soft
}

test "any other round keeps its usual headline, though a type is weak" {
  last = each(
    "+dy cath",
    "-dy cath, +dy pen",
    "-dy cath, -fy cath",
    "-dy gêm, -dy gardd",
    "-dy cath, -dy afal",
    "-dy afal",
    "-fy cath",
  )
  expect type_in_headline([three_slips, three_slips, last]) is none
}

fn aspirate_needs(volunteer: TestClient) -> List<Text> {
  volunteer.open_tab("/grid").texts(css(".spots .of-mutation + small"))
}

test "a round keeps its headline, as the type becomes weak and clears" with test_tabs {
  play(() => {
    ((editor, a, tri), nia) = (small_course(), joined("nia"))
    miss_a_round(nia)
    first = headline_for(nia)
    expect first.starts_with("It's both")
    miss_a_round(nia)
    expect headline_for(nia) == "It's the aspirate mutation"
    expect nia.open_tab("/").has_text(css(".finding p"), "after different triggers")

    for _ in 0..2 { aspirate(nia) }
    expect aspirate_needs(nia) == ["1 right to clear"]
    miss(nia)
    aspirate(nia)
    third = headline_for(nia)
    expect third.starts_with("It's the trigger") or third.starts_with("It's the letter")
    expect aspirate_needs(nia) == ["3 right to clear"]

    for _ in 0..3 { aspirate(nia) }
    expect aspirate_needs(nia) == [] and nia.open_tab("/grid").count(css(".inside")) == 0
    still_weak = nia.open_tab("/grid").texts(css(".heat .topic"))
    expect not still_weak.is_empty()
    expect entries_in(nia.open_tab("/")).sorted() == still_weak.sorted()

    if each(false, true) {
      for id in [a, tri] { remove_trigger(editor, id) }
    }

    expect nia.open_tab("/grid").texts(css(".slips h3"))
      == [third, "It's the aspirate mutation", first]
  })
}
