import test_tabs { css }
import server/scenarios { kill, wait }
import ../share/patterns { Pattern }
import ./helpers/accounts { joined }
import ./helpers/editor {
  add_trigger, change_trigger, change_word, remove_trigger, remove_word, two_phrases,
}
import ./helpers/screens { grid_in }
import ./helpers/volunteer { nia_after_practice, practise }
import ./main { play }
import ./vocabulary

with scenarios

test "nothing that the editor does later alters her marks, and nor does a restart" {
  play(() => {
    ((editor, dy), nia) = (two_phrases(), nia_after_practice())
    earned = nia.send(Server.progress.mine(:all_time))
    ci = editor.send(Server.vocabulary.list())[0].id
    match each(0..7) {
      0 => change_trigger(editor, dy, trigger => { trigger.changes = Pattern.nasal.changes() })
      1 => change_trigger(editor, dy, trigger => { trigger.text = "fy" })
      2 => change_word(editor, ci, word => { word.never_mutates = true })
      3 => change_word(editor, ci, word => { word.text = "chwaer" })
      4 => remove_word(editor, ci)
      5 => change_trigger(editor, dy, trigger => { trigger.meaning = "thy" })
      else => remove_trigger(editor, dy)
    }

    kill()
    scenarios.start([])
    later = nia.send(Server.progress.mine(:all_time))
    expect later.report == earned.report and later.latest_slips == earned.latest_slips
    expect later.report.grid.overall.total.asked == 8
  })
}

test "she sees her figures, her grid, her weak spots and her slips" with test_tabs {
  play(() => {
    (_, tab) = (two_phrases(), nia_after_practice().open_tab("/grid"))
    expect tab.texts(css(".stats dd")) == ["8", "50%", "1", "2"]
    expect grid_in(tab) == "Trigger All c p dy (your) 4/8 1/4 3/4 All triggers 4/8 1/4 3/4"
    expect tab.texts(css(".heat .weak")) == ["1/4", "1/4"]
    expect tab.texts(css(".heat .topic")) == ["c", "dy (your)"]
    expect tab.texts(css(".spots .topic")) == ["c", "dy (your)"]
    expect tab.texts(css(".spots small"))
      == ["2 slips · 3 right to clear", "1 slip · 2 right to clear"]
    expect tab.texts(css(".slips h3"))
      == ["It's the trigger “dy” (your)", "It's the letter c", "It's the letter c"]
  })
}

test "a period leaves out older marks, and an exception has its own column" with test_tabs {
  play(() => {
    ((editor, _), nia) = (two_phrases(), nia_after_practice())
    wait(169h)
    expect nia.send(Server.progress.mine(:week)).report.grid.rows.is_empty()
    change_word(editor, editor.send(Server.vocabulary.list())[0].id, ci => {
      ci.never_mutates = true
    })

    practise(nia, :c, ["ci"])

    tab = nia.open_tab("/grid")
    tab.click("Last 7 days")
    expect tab.texts(css(".stats dd")) == ["1", "100%", "0", "0"]
    tab.click("Last 30 days")
    expect grid_in(tab).starts_with("Trigger All c p Exceptions dy (your) 5/9 1/4 3/4 1/1")
  })
}

test "a newcomer's grid is empty, whatever others have done" with test_tabs {
  play(() => {
    _ = (two_phrases(), nia_after_practice())
    tab = joined("mair").open_tab("/grid")
    expect tab.is_visible("No phrases were answered in this period.")
    expect tab.count(css(".spots li, .slips li")) == 0
  })
}

test "a removed trigger keeps its row, and only her six newest slips are listed" with test_tabs {
  play(() => {
    ((editor, dy), nia) = (two_phrases(), nia_after_practice())
    remove_trigger(editor, dy)
    _ = add_trigger(editor, "fy", "my", :nasal)
    for _ in 0..5 { practise(nia, :p, ["pen", "nghi"]) }

    tab = nia.open_tab("/grid")
    expect grid_in(tab)
      == "Trigger All c p dy (your) 4/8 1/4 3/4 fy (my) 5/10 5/5 0/5 All triggers 9/18 6/9 3/9"
    expect tab.texts(css(".spots .topic")) == ["p", "c"]
    headlines = tab.texts(css(".slips h3"))
    expect headlines.size == 6 and headlines[..5].all(it => it == "It's the letter p")
  })
}
