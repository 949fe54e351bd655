import server/scenarios { anonymous }
import ../share/alphabet { Letter }
import ../share/rounds { marks_of, phrase }
import ./grid { Grid }
import ./main { play }
import ./people { invited }
import ./practice { two_phrases }
import ./progress { practise }
import ./weak_types { history_of }

// Each row's squares in order, with Exceptions last, whether or not they're empty.
pub fn squares_in(grid: Grid) -> List<Square> {
  var found = List<Square>()
  for row in grid.rows {
    for letter in grid.letters { found.push(Square { trigger: row.trigger, letter }) }
    found.push(Square { trigger: row.trigger, letter: none })
  }

  found
}

fn dy_and(letter: Letter?) -> Square { Square { trigger: phrase("dy cath").trigger, letter } }

fn written(entry: Entry) -> Text {
  match entry {
    :explained(mark, _) => "{if mark.is_right { "+" } else { "-" }}{mark.phrase.answer}"
    :held_back(slip, _) => "?{slip.word}"
  }
}

fn listed(history: [Round], square: Square, period: Period = :all_time) -> Text {
  list = list_of(history, square, period, Moment.epoch() + 200h)
  "{list.score.right}/{list.score.asked} {list.latest.map(written).join(" ")}".trim()
}

test "a square lists its own answers, newest first, follow-ups included" {
  history = history_of([
    "-dy cath, +dy ci",
    "+dy chwaer",
    "-fy car, -dy car",
    "-dy gêm, +dy gardd",
  ])
  expect listed(history, dy_and(:c)) == "1/3 -gar +gi -gath"
  expect listed(history, dy_and(:ch)) == "1/1 +chwaer"
  expect listed(history, dy_and(:g)) == "1/1 +ardd"
  expect listed(history, dy_and(none)) == "0/1 -gêm"
  expect listed(history, dy_and(:p)) == "0/0" and listed([], dy_and(:c)) == "0/0"
}

test "a follow-up is in the period of its round's first phrase" {
  var history = history_of(["-dy pen, +dy cath"])
  history.push(Round { marks: marks_of("+dy ci", at: Moment.epoch() + 199h) })
  history[0].marks[1].at = Moment.epoch() + 198h
  expect listed(history, dy_and(:c), :week) == "1/1 +gi"
  expect listed(history, dy_and(:c), :month) == "2/2 +gi +gath"
}

test "a slip is listed without its answer while its follow-up is waiting" {
  waiting = Round { marks: marks_of("-dy cath"), asking: phrase("ei cath") }
  expect listed(history_of(["-dy ci"]) + [waiting], dy_and(:c)) == "0/2 ?cath -gi"
}

test "a square opens for its volunteer and for an editor, and nobody else" with scenarios {
  play(() => {
    ((editor, _), (nia, nia_id), (mair, _)) = (two_phrases(), invited("nia"), invited("mair"))
    practise(nia, :c, ["gi"])
    square = squares_in(nia.send(Server.progress.mine(:all_time)).report.grid)[0]
    (own, hers) = (
      Server.squares.answers(none, square, :all_time),
      Server.squares.answers(nia_id, square, :all_time),
    )

    expect nia.send(own).latest.map(written) == ["+gi"] and editor.send(hers) == nia.send(own)
    expect mair.send(own).latest.is_empty() and editor.send(own).latest.is_empty()
    expect mair.send(hers) fails e and e.kind is :forbidden
    expect anonymous().send(hers) fails e and e.kind is :signed_out
  })
}
