// What fits where. These scenes run in Chromium, since the simulated browser has no layout.
import test_tabs { BoundingBox, BrowserTab, css }
import server/scenarios { TestClient, becomes_true, wait }
import ../share/alphabet { Letter }
import ../share/course { Exception, Meaning }
import ../share/phrases { Part }
import ./helpers/accounts { invited, joined, signed_in }
import ./helpers/editor {
  add_trigger, add_word, change_trigger, change_word, remove_trigger, small_course, two_phrases,
}
import ./helpers/screens { square_at }
import ./helpers/volunteer { asked, miss_a_round, practise, reply, softened }
import ./main { play }
import ./practice
import ./triggers
import ./vocabulary

with scenarios

// A browser rounds positions to a part of a pixel.
fn is_inside(inner: BoundingBox, outer: BoundingBox) -> Bool {
  inner.x >= outer.x - 0.5
    and inner.y >= outer.y - 0.5
    and inner.x + inner.width <= outer.x + outer.width + 0.5
    and inner.y + inner.height <= outer.y + outer.height + 0.5
}

// The part of the window that's clear of the top bar and a phone's menu.
fn between_bars(tab: BrowserTab, height: Int) -> BoundingBox {
  (bar, menu) = (tab.bounding_box(css(".shell > header")), tab.bounding_box(css("nav")))
  bottom = if menu.y > bar.height { menu.y } else { F64(height) }
  BoundingBox { ..bar, y: bar.height, height: bottom - bar.height }
}

// What a text is made of: the widest letter, a narrow one, short words, or something that's no
// letter.
table Filler | piece: Str {
  wide       | "W"
  narrow     | "i"
  words      | "a gair "
  pictures   | "🐉"
}

// It's as long as a form accepts, which is 60 characters for the course.
fn Filler.after(self, start: Str, length: Int = 60) -> Text {
  "{start}{@piece.repeat(length)}".first_chars(length).trim()
}

// Phones, one on its side, a tablet, and a desktop's window.
const windows: [(Int, Int)] = [(360, 640), (390, 800), (640, 360), (768, 1024), (1200, 800)]

// ## The grid

// The part of the grid's box that the triggers don't cover.
fn beside_triggers(tab: BrowserTab) -> BoundingBox {
  (grid, triggers) = (tab.bounding_box(css(".heat")), tab.bounding_box(css(".heat th:first-child")))
  x = triggers.x + triggers.width
  BoundingBox { ..grid, x, width: grid.x + grid.width - x }
}

fn expect_squares_beside_triggers(tab: BrowserTab) {
  room = beside_triggers(tab)
  headings = tab.bounding_boxes(css(".heat th:not(:first-child)"))
  expect headings.count(heading => is_inside(heading, room)) >= 2

  // No trigger is cut off.
  expect not tab.overflows_horizontally(css(".heat td:first-child, .heat .of-trigger"))
  cells = tab.bounding_boxes(css(".heat td:first-child"))
  for i, label in tab.bounding_boxes(css(".heat .of-trigger")) { expect is_inside(label, cells[i]) }
}

fn expect_square_opens(tab: BrowserTab, trigger: Str, column: Str) {
  square = square_at("{trigger}, {column}")
  expect is_inside(tab.bounding_box(square), beside_triggers(tab))
  tab.tap(square)
  expect tab.texts(css("#square-list h3")) == ["{trigger} · {column} 0/1"]
}

test "a trigger's long English leaves room for a phone's squares" with test_tabs {
  set_time_limit(2m)
  play(() => {
    ((editor, _), nia) = (two_phrases(), joined("nia"))
    miss_a_round(nia)
    meaning: Meaning = "linking word, used before an adjective or a noun"
    yn = Part { id: add_trigger(editor, "yn", meaning, :limited_soft), text: "yn", meaning }
    var answered = Set<Text>()
    while answered.size < 2 {
      nia.send(Server.practice.start(:trigger(yn)))
      word = asked(nia).word.text
      reply(nia, softened(word))
      answered.add(word)
    }

    (hers, team) = (nia.open_tab("/grid"), editor.open_tab("/team"))
    for tab in [hers, team] {
      tab.resize(390, 800)
      expect_squares_beside_triggers(tab)
    }

    expect_square_opens(hers, "dy (your)", "c")
  })
}

test "so does the longest trigger, even once it's removed" with test_tabs {
  set_time_limit(2m)
  play(() => {
    (editor, nia, long) = (signed_in("admin"), joined("nia"), "w".repeat(60))
    _ = (add_word(editor, "ci", "dog"), add_word(editor, "pen", "head"))
    id = add_trigger(editor, long, long, :soft)
    miss_a_round(nia)
    if each(false, true) { remove_trigger(editor, id) }

    (hers, team) = (nia.open_tab("/grid"), editor.open_tab("/team"))
    for tab in [hers, team] {
      tab.resize(360, 640)
      expect_squares_beside_triggers(tab)
    }

    expect_square_opens(hers, "{long} ({long})", "c")
  })
}

test "whatever the triggers are, two columns at a time fit beside them in every grid"
    with test_tabs {
  set_time_limit(5m)
  play(() => {
    (editor, (nia, nia_id), filler) = (signed_in("admin"), invited("nia"), each(Filler.all))
    _ = (add_word(editor, "ci", "dog"), add_word(editor, "pen", "head"))
    id = add_trigger(editor, filler.after("d"), filler.after(""), :soft)
    miss_a_round(nia)

    // The first row is no longer weak, the second is, and there are many columns.
    change_trigger(editor, id, trigger => { trigger.meaning = filler.after("y") })
    miss_a_round(nia)
    change_word(editor, add_word(editor, "gêm", "game"), word => { word.never_mutates = true })
    for word in ["afal", "chwaer", "ffrind", "theatr"] { _ = add_word(editor, word, "-") }
    for letter in [Letter.a, :ch, :ff, :g, :th] {
      nia.send(Server.practice.start(:letter(letter)))
      reply(nia, asked(nia).word.text)
    }

    for tab in [
      nia.open_tab("/grid"),
      editor.open_tab("/team/{nia_id}"),
      editor.open_tab("/team"),
    ] {
      expect tab.count(css(".heat th")) == 9
      for (width, height) in windows {
        tab.resize(width, height)
        for across in [-2000.0, 2000.0] {
          tab.scroll_by(css(".heat th:first-child"), across, 0.0)
          expect_squares_beside_triggers(tab)
        }

        (room, columns) =
          (beside_triggers(tab), tab.bounding_boxes(css(".heat th:not(:first-child)")))
        for i in 1..columns.size { expect columns[i - 1].width + columns[i].width <= room.width }
        expect is_inside(columns[columns.size - 1], room)
      }
    }
  })
}

test "a list comes into view whenever its square is touched, however long it is" with test_tabs {
  set_time_limit(2m)
  play(() => {
    (_, nia) = (two_phrases(), joined("nia"))
    for _ in 0..10 { practise(nia, :c, ["ci", "ben"]) }
    practise(nia, :p, ["ben"])
    change_word(signed_in("admin"), nia.send(Server.vocabulary.list())[0].id, ci => {
      ci.never_mutates = true
    })

    practise(nia, :c, ["ci"])
    (tab, (width, height)) = (nia.open_tab("/grid"), each((390, 667), (1280, 600)))
    tab.resize(width, height)
    clear = between_bars(tab, height)
    for column in ["exceptions", "c", "c", "p", "exceptions"] {
      tab.tap(square_at("dy (your), {column}"))
      wait(1s)
      first = tab.bounding_box(css("#square-list li:first-child"))
      expect tab.bounding_box(css("#square-list h3")).y >= clear.y
      expect first.y + first.height <= clear.y + clear.height
      expect not tab.overflows_horizontally(css("html"))
    }
  })
}

// ## The end of a round

// She waits, since a quick second press is taken for a double click.
fn press(tab: BrowserTab, button: Str) {
  tab.click(button)
  wait(1s)
}

fn expect_outcome_in_view(tab: BrowserTab, height: Int) {
  (headline, next) = (tab.bounding_box(css(".drill h2")), tab.bounding_box("Next phrase"))
  clear = between_bars(tab, height)
  expect is_inside(headline, clear) and is_inside(next, clear)
  expect headline.y + headline.height <= next.y and tab.is_focused("Next phrase")
}

// She scrolls each phrase's top, and then its bottom, to just below the top bar.
fn expect_phrases_readable(tab: BrowserTab, height: Int) {
  clear = between_bars(tab, height)
  for i in 1..=tab.count(css(".marks li")) {
    line = css(".marks li:nth-child({i})")
    for part in [0.0, 1.0] {
      before = tab.bounding_box(line)
      tab.scroll_by(css(".brand"), 0.0, before.y + part * before.height - (clear.y + 20.0))
      after = tab.bounding_box(line)
      expect clear.y <= after.y + part * after.height <= tab.bounding_box("Next phrase").y
    }
  }
}

test "on a small phone, three slips leave the headline and Next phrase in view" with test_tabs {
  set_time_limit(2m)
  play(() => {
    _ = add_trigger(two_phrases().0, "ei", "his", :soft)
    tab = joined("nia").open_tab("/")
    tab.resize(360, 640)
    for button in ["Start practising", "No change", "No change", "No change"] { press(tab, button) }

    expect tab.has_text(css(".drill h2"), "It's both") and tab.count(css(".marks .slip")) == 3
    expect_outcome_in_view(tab, 640)
    first = tab.bounding_box(css(".marks li:first-child"))
    expect first.y + first.height <= tab.bounding_box("Next phrase").y
    expect_phrases_readable(tab, 640)
  })
}

test "on a phone, the menu doesn't hide Next phrase after three slips" with test_tabs {
  set_time_limit(2m)
  play(() => {
    (_, tab) = (small_course(), joined("nia").open_tab("/"))
    (width, height) = each((390, 800), (390, 820), (320, 568))
    tab.resize(width, height)
    tab.click("Start practising")
    for _ in 0..3 { press(tab, "No change") }

    if each(false, true) {
      for screen in ["My grid", "Practise"] { tab.click(css("nav a", text: screen)) }
    }

    (next, menu) = (tab.bounding_box("Next phrase"), tab.bounding_box(css("nav")))
    expect tab.count(css(".marks .slip")) == 3 and tab.is_focused("Next phrase")
    expect next.y > 0.0 and next.y + next.height <= menu.y

    // The headline stays in view too.
    bar = tab.bounding_box(css(".shell > header"))
    expect tab.bounding_box(css(".finding")).y >= bar.y + bar.height
  })
}

// Two soft triggers and two words, with every text as long as it may be.
fn longest_course(filler: Filler) {
  editor = signed_in("admin")
  for start in ["c", "p"] {
    id = add_trigger(editor, filler.after("d{start}"), filler.after(""), :soft)
    change_trigger(editor, id, trigger => { trigger.changes[1].lead = filler.after("y") })
    _ = add_word(editor, filler.after(start), filler.after(""))
  }
}

// She gets the next phrase right, unless she has slipped three times.
fn finish_round(tab: BrowserTab, slips: Int) {
  for _ in 0..slips { press(tab, "No change") }
  [_, word] = tab.texts(css(".half b")) else return
  tab.type("Your answer", "{if word.starts_with("c") { "g" } else { "b" }}{word[1..]}")
  press(tab, "Check")
}

test "however a round ends, in any window, she sees its headline and can go on" with test_tabs {
  set_time_limit(5m)
  play(() => {
    (nia, (width, height)) = (joined("nia"), each(windows))
    longest_course(each(Filler.words, :wide))
    tab = nia.open_tab("/")
    tab.resize(width, height)
    for slips in [3, 3, 0, 1, 2, 3] {
      press(tab, css("#next-phrase"))
      finish_round(tab, slips)
      expect tab.count(css(".marks .slip")) == slips
      expect_outcome_in_view(tab, height)
      expect_phrases_readable(tab, height)
    }

    // The same goes when she comes back to it, or has scrolled past it and it's ended elsewhere.
    for screen in ["My grid", "Practise"] { press(tab, css("nav a", text: screen)) }
    expect_outcome_in_view(tab, height)
    tab.reload()
    expect_outcome_in_view(tab, height)

    press(tab, "Next phrase")
    tab.scroll_by(css(".brand"), 0.0, 5000.0)
    miss_a_round(nia)
    expect becomes_true(15s, () => tab.count(css(".marks .slip")) == 3)
    expect_outcome_in_view(tab, height)
  })
}

// ## Long words

// Nothing widens the page, or spills out of a card or a part of one.
fn expect_all_wrapped(tab: BrowserTab) {
  expect not tab.overflows_horizontally(css("html"))
  expect not tab.overflows_horizontally(
    css("main, .card, .finding, .half, .marks li, .marks li > div, .given, .spots li")
  )
}

// What she wrote has a column that's wide enough to read, and doesn't cover the phrase.
fn expect_marks_inside(tab: BrowserTab, card: Str) {
  expect_all_wrapped(tab)
  edge = tab.bounding_box(css(card))
  (phrases, given) =
    (tab.bounding_boxes(css("{card} .marks li > div")), tab.bounding_boxes(css("{card} .given")))
  for i, phrase in phrases {
    expect is_inside(phrase, edge) and is_inside(given[i], edge) and not phrase.overlaps(given[i])
    expect phrase.width >= 120.0 and (given[i].width >= 90.0 or given[i].height < 30.0)
  }
}

const llanfair = "Llanfairpwllgwyngyllgogerychwyrndrobwllllantysiliogogogoch"

test "a slip on a very long word stays inside its card" with test_tabs {
  set_time_limit(2m)
  play(() => {
    (editor, nia, width) = (signed_in("admin"), joined("nia"), each(390, 1200))
    _ = add_trigger(editor, "o", "from", :soft, [:place])
    _ = (add_word(editor, "Bangor", "Bangor", :place), add_word(editor, llanfair, llanfair, :place))
    nia.send(Server.practice.start(:letter(:ll)))
    tab = nia.open_tab("/")
    tab.resize(width, 800)
    press(tab, "No change")
    tab.type("Your answer", "Fangor")
    press(tab, "Check")

    expect tab.texts(css(".drill h2")) == ["It's the letter ll"]
    expect tab.texts(css(".marks .welsh")) == ["o L{llanfair[2..]}", "o Fangor"]
    expect tab.texts(css(".given")) == ["Wrote {llanfair}", "Right"]
    expect_marks_inside(tab, ".drill")
    expect_outcome_in_view(tab, 800)

    press(tab, css("nav a", text: "My grid"))
    expect_marks_inside(tab, ".slips > li")
    press(tab, square_at("o (from), ll"))
    expect_marks_inside(tab, "#square-list")
  })
}

fn expect_wrapped_at_any_width(tab: BrowserTab, card: Str? = none) {
  for width in [1200, 768, 360] {
    tab.resize(width, 640)
    if card is some(one) { expect_marks_inside(tab, one) } else { expect_all_wrapped(tab) }
  }
}

// She puts a run of consonants in place of the first letter, in as long an answer as is accepted.
fn slip_at_length(volunteer: TestClient) {
  rest = asked(volunteer).word.text[1..]
  reply(volunteer, "{"M".repeat(130 - rest.char_count())}{rest}")
}

test "whatever is accepted wraps in the drill, Latest slips and a square's list" with test_tabs {
  set_time_limit(5m)
  play(() => {
    (filler, nia) = (each(Filler.all), joined("nia"))
    longest_course(filler)
    nia.send(Server.practice.start(:letter(:c)))
    first = asked(nia).trigger
    for _ in 0..2 { slip_at_length(nia) }
    expect_wrapped_at_any_width(nia.open_tab("/"))
    waiting = nia.open_tab("/grid")
    waiting.click(square_at("{first.label()}, c"))
    expect_wrapped_at_any_width(waiting, "#square-list")

    slip_at_length(nia)
    expect_wrapped_at_any_width(nia.open_tab("/"), ".drill")
    expect becomes_true(15s, () => waiting.count(css(".slips > li")) == 1)
    expect_wrapped_at_any_width(waiting, "#square-list")
    expect_wrapped_at_any_width(waiting, ".slips > li")

    // She practises her weak trigger and misspells a word, and the editor withdraws her follow-up.
    press(waiting, css(".spots li:has(.of-trigger) button"))
    press(waiting, "No change")
    waiting.type("Your answer", "misspelt")
    press(waiting, "Check")
    expect waiting.count(css(".focus .topic, .earlier")) == 2
    expect waiting.has_text(css("form"), "Only the start of")
    expect_wrapped_at_any_width(waiting)
    change_word(signed_in("admin"), asked(nia).word.id, word => { word.meaning = "-" })
    expect becomes_true(15s, () => waiting.has_text(css(".drill"), "so it won't be marked"))
    expect_wrapped_at_any_width(waiting)
  })
}

test "whatever is accepted wraps on every other screen that shows the course" with test_tabs {
  set_time_limit(5m)
  play(() => {
    (filler, editor) = (each(Filler.all), signed_in("admin"))
    longest_course(filler)
    (trigger_id, word_id) =
      (editor.send(Server.triggers.list())[0].id, editor.send(Server.vocabulary.list())[0].id)

    // Nia's triggers are inside a weak type. Of the other three, two have to share one by itself.
    nia = joined("nia")
    for volunteer in [nia, nia, joined("mair"), joined("sian"), joined("elin")] {
      miss_a_round(volunteer)
    }

    change_word(editor, word_id, word => {
      word.exceptions = [Exception { trigger_id, form: filler.after("f"), lead: filler.after("l") }]
    })

    (hers, desk) = (nia.open_tab("/"), editor.open_tab("/"))
    for path in ["/grid", "/triggers/{trigger_id}", "/vocabulary/{word_id}"] {
      hers.visit(path)
      expect_wrapped_at_any_width(hers)
    }

    for path in [
      "/team",
      "/triggers",
      "/triggers/{trigger_id}",
      "/vocabulary",
      "/vocabulary/{word_id}",
    ] {
      desk.visit(path)
      expect_wrapped_at_any_width(desk)
    }

    // So does what opens over a screen.
    press(desk, "Add an exception")
    expect not desk.overflows_horizontally(css("[role=menu], [role=menuitem]"))
    desk.press("escape")
    press(desk, "Remove this word")
    expect not desk.overflows_horizontally(css("dialog"))
  })
}
