import test_tabs { css }
import server/scenarios { anonymous, becomes_true, wait }
import ./helpers/accounts { invited, joined, signed_in }
import ./helpers/editor { add_trigger, add_word, remove_trigger, two_phrases }
import ./helpers/screens { entries_in, grid_in, inside_in }
import ./helpers/volunteer {
  blamed_in, miss_a_round, nia_after_practice, nia_without_the_aspirate, practise,
}
import ./main { play }
import ./people

with scenarios

test "an editor sees everyone's progress, together and one at a time" with test_tabs {
  play(() => {
    _ = (two_phrases(), nia_after_practice())
    wait(2h)
    ((eleri, _), mair) = (invited("eleri", :editor), joined("mair"))
    tab = eleri.open_tab("/")
    tab.click("Team")
    practise(mair, :c, ["ci", "ben"])
    expect becomes_true(15s, () => tab.texts(css(".stats dd")) == ["10", "50%", "1", "3"])

    expect tab.texts(css(".volunteers td:nth-child(1)")) == ["Admin", "eleri", "mair", "nia"]
    expect tab.texts(css(".volunteers td:nth-child(3)")) == ["0", "0", "2", "8"]
    expect tab.texts(css(".volunteers td:nth-child(4)")) == ["", "", "50%", "50%"]
    expect tab.texts(css(".volunteers td:nth-child(5)")).last() == "2 hours ago"
    expect tab.texts(css(".volunteers .topic")) == ["c", "c", "dy (your)"]
    expect tab.texts(css(".spots .topic, .spots small")) == ["c", "mair, nia"]
    expect grid_in(tab).starts_with("Trigger All c p dy (your) 5/10 1/5 4/5")

    practise(mair, :p, ["ben"])
    expect becomes_true(15s, () => tab.texts(css(".volunteers td:nth-child(4)"))[2] == "66%")

    tab.click("nia")
    expect tab.is_visible("nia's grid") and not tab.is_visible("Practise c")
    expect grid_in(tab).starts_with("Trigger All c p dy (your) 4/8 1/4 3/4")
  })
}

test "a volunteer, or an editor who has stepped down, sees nobody else's marks" with test_tabs {
  play(() => {
    ((admin, _), (_, nia_id)) = (two_phrases(), invited("nia"))
    (mair, mair_id) = invited("mair", each(:volunteer, :editor))
    admin.send(Server.people.set_role(mair_id, :volunteer))

    expect not mair.open_tab("/").is_visible("Team")
    for path in ["/team", "/team/{nia_id}", "/team/nobody"] {
      expect mair.open_tab(path).is_visible("Only an editor can see someone else's marks.")
    }

    expect mair.send(Server.team.volunteer(nia_id, :all_time)) fails e and e.kind is :forbidden
    expect anonymous().send(Server.team.overview(:all_time)) fails e and e.kind is :signed_out
  })
}

test "a period limits the team's grid, but not its list of people" with test_tabs {
  play(() => {
    ((editor, _), _) = (two_phrases(), nia_after_practice())
    wait(169h)
    tab = editor.open_tab("/team")
    tab.click("Last 7 days")
    expect tab.is_visible("No phrases were answered in this period.")
    expect tab.texts(css(".volunteers td:nth-child(3)")) == ["0", "8"]
  })
}

test "a period never limits anyone's weak spots" with test_tabs {
  play(() => {
    (editor, _) = two_phrases()
    practise(joined("nia"), :c, ["ci", "ben"])
    wait(24h * 8)
    tab = editor.open_tab("/team")
    tab.click("Last 7 days")
    expect tab.is_visible("No phrases were answered in this period.") and grid_in(tab) == ""
    expect tab.texts(css(".volunteers td:nth-child(2)")) == ["", "c"]
  })
}

test "she last practised when she earned her newest mark, in a new round or a follow-up"
    with test_tabs {
  play(() => {
    ((editor, _), nia) = (two_phrases(), joined("nia"))
    practise(nia, :c, [each("gi", "ci")])
    wait(3h)
    practise(nia, :p, ["ben"])
    wait(2h)
    expect editor.open_tab("/team").texts(css(".volunteers td:nth-child(5)"))
      == ["Not yet", "2 hours ago"]
  })
}

test "the most widely shared weak spot comes first" with test_tabs {
  play(() => {
    (editor, _) = two_phrases()
    team = [joined("nia"), joined("mair"), joined("sian")]

    // "dy" leads their own lists, so only counting the names can put c ahead of it.
    for volunteer in team[..2] { practise(volunteer, :c, ["ci", "pen"]) }
    for volunteer in team { practise(volunteer, :c, ["ci", "ben"]) }
    expect editor.open_tab("/team").texts(css(".spots .topic, .spots small"))
      == ["c", "mair, nia, sian", "dy (your)", "mair, nia"]
  })
}

test "the Team screen has the types, and omits what's inside them" with test_tabs {
  play(() => {
    (editor, sian) = (signed_in("admin"), joined("sian"))
    (dy, _) = (add_trigger(editor, "dy", "your", :soft), add_trigger(editor, "a", "and", :aspirate))
    _ = add_word(editor, "ci", "dog")
    miss_a_round(sian)
    expect entries_in(sian.open_tab("/")) == ["c"]

    remove_trigger(editor, dy)
    _ = (add_trigger(editor, "tri", "three", :aspirate), add_word(editor, "pen", "head"))
    miss_a_round(sian)
    hers = sian.open_tab("/")
    expect entries_in(hers) == ["aspirate mutation", "c"]
    expect inside_in(hers).sorted() == blamed_in(sian).filter(it => it != "c")
    expect inside_in(hers).count(it => it is "a (and)" | "tri (three)") == 1

    nia = nia_without_the_aspirate()
    tab = editor.open_tab("/team")
    expect tab.texts(css(".volunteers tr:nth-child(2) .topic")) == ["aspirate mutation"]
    expect tab.texts(css(".volunteers tr:nth-child(3) .topic")) == ["aspirate mutation", "c"]
    expect tab.texts(css(".spots .topic, .spots small")) == ["aspirate mutation", "nia, sian"]

    // The grid is as it was before there were types.
    in_both = blamed_in(nia).filter(it => blamed_in(sian).has(it))
    expect not in_both.is_empty() and tab.texts(css(".heat .topic")).sorted() == in_both
  })
}
