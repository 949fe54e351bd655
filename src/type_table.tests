import test_tabs { css }
import server/scenarios { wait }
import ../share/course { LetterChange }
import ./helpers/accounts { invited, joined, signed_in }
import ./helpers/editor { add_trigger, add_word, change_trigger, two_phrases }
import ./helpers/samples { marks_of }
import ./helpers/screens { grid_in, types_in }
import ./helpers/volunteer { asked, practise, reply }
import ./main { play }

test "each type that has marks gets a row, in order, and other marks get none" {
  var marks = marks_of("-a cath, +a pen, -fy cath, -fy pen, -fy tad, -dy gêm, +dy afal, -a mam")
  marks[0].typed = "cath"
  marks[2].typed = "gath"
  marks[3].typed = "phen"
  var tally = TypeTally()
  for mark in marks { tally.add(mark) }
  expect tally.table() == [
    TypeRow { mutation: :nasal, score: Score { asked: 3 }, another_type: 2, other: 1 },
    TypeRow { mutation: :aspirate, score: Score { right: 1, asked: 2 }, left_unchanged: 1 },
  ]
}

test "every grid has the table, which splits her slips and follows the period"
    with scenarios, test_tabs {
  play(() => {
    (editor, (nia, nia_id)) = (signed_in("admin"), invited("nia"))
    _ = (add_trigger(editor, "ei", "her", :aspirate), add_word(editor, "cath", "cat"))
    for typed in ["cath", "ei Gath", "nghath", "ghath", ""] { reply(nia, typed) }
    wait(24h * 8)
    for tab in [
      nia.open_tab("/grid"),
      editor.open_tab("/team/{nia_id}"),
      editor.open_tab("/team"),
    ] {
      expect tab.texts(css(".types th"))
        == ["Type", "Right", "Left unchanged", "Another type", "Other"]
      expect types_in(tab) == "aspirate 0/5 1 2 2"
      tab.click("Last 7 days")
      expect types_in(tab) == ""
    }
  })
}

test "a trigger's marks are split by their own letter changes" with scenarios, test_tabs {
  play(() => {
    (editor, nia) = (signed_in("admin"), joined("nia"))
    ei = add_trigger(editor, "ei", "her", :aspirate_and_h)
    _ = (add_word(editor, "cath", "cat"), add_word(editor, "ysgol", "school"))
    practise(nia, :y, ["hysgol"])
    practise(nia, :c, ["cath", "hysgol"])
    change_trigger(editor, ei, it => { it.changes = [LetterChange { from: :c, to: "b" }] })
    practise(nia, :c, ["bath"])
    expect types_in(nia.open_tab("/grid")) == "aspirate 0/1 1 0 0 h 2/2 0 0 0"
  })
}

test "a slip is in the grid at once, but in the table only when she has left its round"
    with scenarios, test_tabs {
  play(() => {
    ((editor, dy), nia) = (two_phrases(), joined("nia"))
    practise(nia, :c, ["ci"])
    change_trigger(editor, dy, trigger => { trigger.meaning = "thy" })
    for tab in [nia.open_tab("/grid"), editor.open_tab("/team")] {
      expect grid_in(tab).contains("dy (your) 0/1") and types_in(tab) == ""
    }

    _ = asked(nia)
    expect types_in(nia.open_tab("/grid")) == "soft 0/1 1 0 0"
  })
}
