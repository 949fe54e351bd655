import ./helpers/samples { marks_of }

fn tally(marks: [Mark]) -> Grid {
  var counted = Tally()
  for mark in marks { counted.add(mark) }
  counted.grid()
}

fn written(scores: Scores) -> Text {
  (scores.letters + [scores.exceptions, scores.total]).map(it => "{it.right}/{it.asked}").join(" ")
}

test "each mark counts under its trigger and its letter, with ch apart from c" {
  grid = tally(marks_of("+fy pen, -dy cath, +dy ci, +dy chwaer, -fy cath, -dy gêm, +dy car"))
  expect grid.letters == [:c, :ch, :p]
  expect grid.rows.map(row => "{row.trigger.text} {written(row.scores)}")
    == ["dy 2/3 1/1 0/0 0/1 3/5", "fy 0/1 0/0 1/1 0/0 1/2"]
  expect written(grid.overall) == "2/4 1/1 1/1 0/1 4/7"
}

test "a trigger gets a new row if its English or its Welsh is changed, even by a capital" {
  var marks = marks_of("+dy cath, +dy cath, -dy cath, -dy cath")
  marks[1].phrase.trigger.meaning = "Dy"
  marks[2].phrase.trigger.text = "fy"
  if each(true, false) { marks.reverse() }
  expect tally(marks).rows
      .map(it => "{it.trigger.text} ({it.trigger.meaning}) {written(it.scores)}")
    == ["dy (Dy) 1/1 0/0 1/1", "dy (dy) 1/2 0/0 1/2", "fy (dy) 0/1 0/0 0/1"]
}

test "no marks make an empty grid" {
  expect tally([]).rows.is_empty() and written(tally([]).overall) == "0/0 0/0"
}
