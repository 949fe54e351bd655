import test_tabs { BrowserTab, css }
import server/scenarios { TestClient, anonymous, becomes_true, wait }
import ../share/alphabet { Letter }
import ../share/patterns { Pattern }
import ./helpers/accounts { invited, joined, signed_in }
import ./helpers/editor {
  add_trigger, add_word, change_trigger, change_word, remove_trigger, remove_word, two_phrases,
}
import ./helpers/samples { history_of, marks_of, phrase }
import ./helpers/screens { grid_in, square_at }
import ./helpers/volunteer { practise, reply, squares_in }
import ./main { play }

with scenarios

fn dy_and(letter: Letter?) -> Square { Square { trigger: phrase("dy cath").trigger, letter } }

fn written(entry: Entry) -> Text {
  match entry {
    :explained(mark, _) => "{if mark.is_right { "+" } else { "-" }}{mark.phrase.answer}"
    :held_back(slip, _) => "?{slip.word}"
  }
}

fn listed(history: [Round], square: Square, period: Period = :all_time) -> Text {
  list = list_of(history, square, period, Moment.epoch() + 200h)
  "{list.score.right}/{list.score.asked} {list.latest.map(written).join(" ")}".trim()
}

test "a square lists its own answers, newest first, follow-ups included" {
  history = history_of([
    "-dy cath, +dy ci",
    "+dy chwaer",
    "-fy car, -dy car",
    "-dy gêm, +dy gardd",
  ])
  expect listed(history, dy_and(:c)) == "1/3 -gar +gi -gath"
  expect listed(history, dy_and(:ch)) == "1/1 +chwaer"
  expect listed(history, dy_and(:g)) == "1/1 +ardd"
  expect listed(history, dy_and(none)) == "0/1 -gêm"
  expect listed(history, dy_and(:p)) == "0/0" and listed([], dy_and(:c)) == "0/0"
}

test "a follow-up is in the period of its round's first phrase" {
  var history = history_of(["-dy pen, +dy cath"])
  history.push(Round { marks: marks_of("+dy ci", at: Moment.epoch() + 199h) })
  history[0].marks[1].at = Moment.epoch() + 198h
  expect listed(history, dy_and(:c), :week) == "1/1 +gi"
  expect listed(history, dy_and(:c), :month) == "2/2 +gi +gath"
}

test "a slip is listed without its answer while its follow-up is waiting" {
  waiting = Round { marks: marks_of("-dy cath"), asking: phrase("ei cath") }
  expect listed(history_of(["-dy ci"]) + [waiting], dy_and(:c)) == "0/2 ?cath -gi"
}

test "a square opens for its volunteer and for an editor, and nobody else" {
  play(() => {
    ((editor, _), (nia, nia_id), (mair, _)) = (two_phrases(), invited("nia"), invited("mair"))
    practise(nia, :c, ["gi"])
    square = squares_in(nia.send(Server.progress.mine(:all_time)).report.grid)[0]
    (own, hers) = (
      Server.squares.answers(none, square, :all_time),
      Server.squares.answers(nia_id, square, :all_time),
    )

    expect nia.send(own).latest.map(written) == ["+gi"] and editor.send(hers) == nia.send(own)
    expect mair.send(own).latest.is_empty() and editor.send(own).latest.is_empty()
    expect mair.send(hers) fails e and e.kind is :forbidden
    expect anonymous().send(hers) fails e and e.kind is :signed_out
  })
}

// ## Through the page

fn heading_in(tab: BrowserTab) -> Text {
  tab.texts(css("#square-list h3, #square-list p")).join(" / ")
}

fn answers_in(tab: BrowserTab) -> List<Text> {
  given = tab.texts(css("#square-list .given"))
  asked = tab.texts(css("#square-list .welsh"))
  List.filled_by(asked.size, i => "{asked[i]}: {given[i]}")
}

fn is_open(tab: BrowserTab) -> Bool { tab.count(css("#square-list")) > 0 }

// The course makes only "ei chath". She slips on it twice and then gets it right, an hour apart.
fn three_tries(nia: TestClient) -> TestClient {
  editor = signed_in("admin")
  _ = (add_trigger(editor, "ei", "her", :aspirate), add_word(editor, "cath", "cat"))
  for typed in ["cath", "gath", "chath"] {
    reply(nia, typed)
    wait(1h)
  }

  editor
}

const three_answers: List<Text> = [
  "ei chath: Right",
  "ei chath: Wrote gath",
  "ei chath: Wrote cath",
]

test "a square opens by mouse or keyboard, and explains each answer" with test_tabs {
  play(() => {
    nia = joined("nia")
    _ = three_tries(nia)
    (tab, square, key) =
      (nia.open_tab("/grid"), square_at("ei (her), c"), each("", "enter", "space"))
    expect not is_open(tab)
    if key == "" { tab.click(square) } else { tab.press_in(square, key) }

    expect heading_in(tab) == "ei (her) · c 1/3" and answers_in(tab) == three_answers
    reason = "After ei (her), c becomes ch. That's the aspirate mutation."
    expect tab.texts(css("#square-list li > div")) == [
      "ei chath {reason} 1 hour ago",
      "ei chath {reason} You used the soft mutation. 2 hours ago",
      "ei chath {reason} You left it unchanged. 3 hours ago",
    ]
    expect tab.is_focused(css("#square-list h3"))

    if key == "" { tab.click("Close") } else { tab.press("escape") }
    expect not is_open(tab) and tab.is_focused(square)
  })
}

test "a list has the latest ten, and follows the period" with test_tabs {
  play(() => {
    nia = joined("nia")
    _ = three_tries(nia)
    for _ in 0..7 { reply(nia, "chath") }
    square = square_at("ei (her), c")
    var tab = nia.open_tab("/grid")
    tab.click(square)
    expect heading_in(tab) == "ei (her) · c 8/10" and answers_in(tab).size == 10

    reply(nia, "chath")
    expect becomes_true(15s, () => heading_in(tab) == "ei (her) · c 9/11 / Latest 10 of 11")
    nine_right = List.filled(9, Text("ei chath: Right"))
    expect tab.texts(square) == ["9/11"]
    expect answers_in(tab) == nine_right + ["ei chath: Wrote gath"]

    // A scene can't keep up with a tab that follows changes for days, whatever its screen.
    tab.close()
    wait(24h * 8)
    tab = nia.open_tab("/grid")
    tab.click(square)
    tab.click("Last 7 days")
    expect not is_open(tab) and tab.count(square) == 0

    reply(nia, "")
    expect becomes_true(15s, () => tab.texts(square) == ["0/1"]) and not is_open(tab)
    wait(1s)
    tab.click(square)
    expect heading_in(tab) == "ei (her) · c 0/1" and answers_in(tab) == ["ei chath: No answer"]

    tab.click("All time")
    expect heading_in(tab) == "ei (her) · c 9/12 / Latest 10 of 12"
    expect answers_in(tab) == ["ei chath: No answer"] + nine_right
  })
}

test "a list closes for good when the period empties its square alone" with test_tabs {
  play(() => {
    (_, nia) = (two_phrases(), joined("nia"))
    practise(nia, :c, ["gi"])
    wait(24h * 8)
    practise(nia, :p, ["ben"])
    tab = nia.open_tab("/grid")
    tab.click(square_at("dy (your), c"))
    tab.click("Last 7 days")
    expect not is_open(tab) and tab.is_focused("Last 7 days")
    expect grid_in(tab).starts_with("Trigger All p dy (your) 1/1 1/1")
    tab.click("All time")
    expect not is_open(tab)
  })
}

test "one square replaces another, totals don't open, and nothing changes" with test_tabs {
  play(() => {
    (_, nia) = (two_phrases(), joined("nia"))
    practise(nia, :c, ["ci", "pen"])
    (before, tab) = (nia.send(Server.progress.mine(:all_time)), nia.open_tab("/grid"))
    for total in ["dy (your), total", "All triggers, c", "All triggers, total"] {
      tab.click(square_at(total))
      expect not is_open(tab)
    }

    tab.click(square_at("dy (your), c"))
    expect heading_in(tab) == "dy (your) · c 0/1" and answers_in(tab) == ["dy gi: Wrote ci"]
    for _ in 0..2 {
      tab.click(square_at("dy (your), p"))
      expect heading_in(tab) == "dy (your) · p 0/1" and answers_in(tab) == ["dy ben: Wrote pen"]
    }

    expect tab.count(css(".heat [aria-current]")) == 1
    expect tab.attribute(square_at("dy (your), p"), "aria-current") == "true"
    expect tab.texts(css(".spots small")) == ["1 slip · 3 right to clear"]
    expect nia.send(Server.progress.mine(:all_time)) == before
  })
}

test "an exception is listed under Exceptions, and not under its letter" with test_tabs {
  play(() => {
    (editor, nia) = (signed_in("admin"), joined("nia"))
    (_, game) = (add_trigger(editor, "dy", "your", :soft), add_word(editor, "gêm", "game"))
    for never_mutates in [true, false] {
      change_word(editor, game, word => { word.never_mutates = never_mutates })
      reply(nia, "êm")
    }

    tab = nia.open_tab("/grid")
    tab.click(square_at("dy (your), exceptions"))
    expect heading_in(tab) == "dy (your) · Exceptions 0/1"
    expect answers_in(tab) == ["dy gêm: Wrote êm"]
    tab.click(square_at("dy (your), g"))
    expect heading_in(tab) == "dy (your) · g 1/1" and answers_in(tab) == ["dy êm: Right"]
  })
}

test "a rewritten trigger's squares keep their own answers, even once it's removed" with test_tabs {
  play(() => {
    (editor, nia) = (signed_in("admin"), joined("nia"))
    (ei, cath) = (add_trigger(editor, "ei", "his", :soft), add_word(editor, "cath", "cat"))
    reply(nia, "gath")
    change_trigger(editor, ei, trigger => {
      trigger.meaning = "her"
      trigger.changes = Pattern.aspirate.changes()
    })

    reply(nia, "gath")
    remove_trigger(editor, ei)
    remove_word(editor, cath)

    tab = nia.open_tab("/grid")
    tab.click(square_at("ei (his), c"))
    expect answers_in(tab) == ["ei gath: Right"]
    expect tab.has_text(css("#square-list"), "That's the soft mutation.")
    tab.click(square_at("ei (her), c"))
    expect answers_in(tab) == ["ei chath: Wrote gath"]
  })
}

test "an editor opens each volunteer's own answers, but not the team's square" with test_tabs {
  play(() => {
    ((nia, nia_id), (mair, mair_id)) = (invited("nia"), invited("mair"))
    editor = three_tries(nia)
    reply(mair, "chath")
    (tab, square) = (editor.open_tab("/team/{nia_id}"), square_at("ei (her), c"))
    tab.click(square)
    expect answers_in(tab) == three_answers

    tab.click("Team")
    tab.click(square)
    expect tab.texts(square) == ["2/4"] and not is_open(tab) and tab.count(css(".heat button")) == 0

    tab.click("mair")
    expect tab.address() == "/team/{mair_id}" and not is_open(tab)
    tab.click(square)
    expect answers_in(tab) == ["ei chath: Right"]
  })
}

test "a slip isn't explained until its round is over, even to an editor" with test_tabs {
  play(() => {
    ((editor, _), (nia, nia_id)) = (two_phrases(), invited("nia"))
    practise(nia, :c, ["nghi"])
    tab = if each(true, false) { nia.open_tab("/grid") } else { editor.open_tab("/team/{nia_id}") }
    tab.click(square_at("dy (your), c"))
    expect heading_in(tab) == "dy (your) · c 0/1" and answers_in(tab) == ["dy + ci: Wrote nghi"]
    expect tab.texts(css("#square-list small"))
      == ["The right answer will be shown when this round is over.", "now"]

    reply(nia, "ben")
    expect becomes_true(15s, () => answers_in(tab) == ["dy gi: Wrote nghi"])
    expect tab.texts(css("#square-list .mistake")) == ["You used the nasal mutation."]
  })
}
