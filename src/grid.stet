// Adds up marks by trigger and first letter. It reads only the marks, and never the course, so
// nothing that an editor does can move a figure.
import ../share/alphabet { Letter }
import ../share/phrases { Part }
import ../share/rounds { Mark }
import ../share/scores { Score }

// `letters` follows the grid's. Exceptions are counted apart, since they say nothing of a letter.
pub data Scores { letters: List<Score>, exceptions: Score, total: Score }

pub data GridRow { trigger: Part, scores: Scores }

// It has only the triggers and the letters that have been asked.
pub data Grid { letters: List<Letter>, rows: List<GridRow>, overall: Scores }

// A trigger's square under a letter, or under Exceptions if that's none.
pub data Square { trigger: Part, letter: Letter? }

pub fn Square.counts(self, mark: Mark) -> Bool {
  column_of(mark) == @letter and mark.phrase.trigger == @trigger
}

// Running totals, which take no more room as marks are added to their squares.
pub type Tally { rows: Map<Part, Counts> = Map(), overall: Counts = Counts {} }
  claim every mark in @overall.marks { @rows.has(mark.phrase.trigger) }
  claim every trigger, row in @rows { identical(row.marks, in_row(@overall.marks, trigger)) }
  claim @rows.values().sum(row => row.total.asked) == @overall.marks.size

// The column for exceptions is none. Only the proofs keep the marks themselves.
type Counts {
  columns: Map<Letter?, Score> = Map(),
  total: Score = Score {},
  marks: ProofOnly<List<Mark>> = proof_only([]),
}
  claim is_score_of(@total, @marks)
  claim every column: Letter? {
    is_score_of(score_in(@columns, column), @marks.filter(mark => column_of(mark) == column))
  }

// The marks that have been added.
pub spec fn Tally.marks(self) -> [Mark] { @overall.marks }

pub fn Tally.new() -> Tally {
  claim result.marks().is_empty()

  Tally {}
}

pub fn Tally.add(edit self, mark: Mark) {
  claim identical(@marks(), old @marks() + [mark])

  prove @rows.has(mark.phrase.trigger) or in_row(@marks(), mark.phrase.trigger).is_empty()
  @rows.get_or_insert(mark.phrase.trigger, Counts {}).add(mark)
  @overall.add(mark)
}

fn Counts.add(edit self, mark: Mark) {
  claim identical(@marks, old @marks + [mark])

  @columns.get_or_insert(column_of(mark), Score {}).add(mark.is_right)
  @total.add(mark.is_right)
  @marks = proof_only(@marks + [mark])
}

fn column_of(mark: Mark) -> Letter? {
  if mark.phrase.basis is :exception { none } else { mark.phrase.letter }
}

pub fn Tally.grid(self) -> Grid {
  claim is_grid_of(result, @marks())

  // No mark is lost or counted twice.
  claim result.rows.sum(row => row.scores.total.asked) == @marks().size

  letters = @overall.letters()
  Grid {
    overall: @overall.scores(letters),
    rows: @grid_rows(letters).sorted_by(row => (row.trigger.text[..], row.trigger.meaning[..])),
    letters,
  }
}

fn Counts.letters(self) -> List<Letter> {
  claim are_columns_of(result, @marks)

  prove every mark in @marks { score_in(@columns, column_of(mark)).asked > 0 }
  asked = Letter.all.filter(letter => score_in(@columns, letter).asked > 0)
  prove every letter: Letter { asked.has(letter) == (score_in(@columns, letter).asked > 0) }
  prove every i, a in asked {
    every j, b in asked { i == j or a != b }
  }

  asked
}

fn Tally.grid_rows(self, letters: [Letter]) -> List<GridRow> {
  claim are_rows_of(result, letters, @marks())
  claim result.sum(row => row.scores.total.asked) == @marks().size

  rows = @rows.map((trigger, row) => GridRow { trigger, scores: row.scores(letters) })
  prove every mark in @marks() {
    any row in rows { mark.phrase.trigger == row.trigger }
  }

  prove every i, a in rows {
    every j, b in rows { i == j or a.trigger != b.trigger }
  }

  prove every row in rows {
    are_scores_of(row.scores, letters, in_row(@marks(), row.trigger))
  }

  prove rows.map(row => row.scores.total.asked) == @rows.values().map(row => row.total.asked)
  rows
}

fn Counts.scores(self, letters: [Letter]) -> Scores {
  claim are_scores_of(result, letters, @marks)

  Scores {
    letters: letters.map(letter => score_in(@columns, letter)),
    exceptions: score_in(@columns, none),
    total: @total,
  }
}

fn score_in(columns: Map<Letter?, Score>, column: Letter?) -> Score {
  columns.get(column) else Score {}
}

// ## What the claims mean

// Each mark has one row and one column, and each square counts just the marks that belong in it.
pub spec fn is_grid_of(grid: Grid, marks: [Mark]) -> Bool {
  are_columns_of(grid.letters, marks)
    and are_rows_of(grid.rows, grid.letters, marks)
    and are_scores_of(grid.overall, grid.letters, marks)
}

pub spec fn are_columns_of(letters: [Letter], marks: [Mark]) -> Bool {
  misses_none = every mark in marks {
    mark.phrase.basis is :exception or letters.has(mark.phrase.letter)
  }

  repeats_none = every i, a in letters {
    every j, b in letters { i == j or a != b }
  }

  misses_none and repeats_none
}

pub spec fn are_rows_of(rows: [GridRow], letters: [Letter], marks: [Mark]) -> Bool {
  misses_none = every mark in marks {
    any row in rows { mark.phrase.trigger == row.trigger }
  }

  repeats_none = every i, a in rows {
    every j, b in rows { i == j or a.trigger != b.trigger }
  }

  misses_none and repeats_none and every row in rows {
    are_scores_of(row.scores, letters, in_row(marks, row.trigger))
  }
}

// A mark belongs under its trigger's Welsh and English as they were when she earned it.
pub spec fn in_row(marks: [Mark], trigger: Part) -> [Mark] {
  marks.filter(mark => mark.phrase.trigger == trigger)
}

pub spec fn in_square(marks: [Mark], square: Square) -> [Mark] {
  in_row(marks, square.trigger).filter(mark => match square.letter {
    some(letter) => mark.phrase.basis is not :exception and mark.phrase.letter == letter
    none => mark.phrase.basis is :exception
  })
}

// Those are the marks that the grid counts there, so a square and its list can't disagree.
pub proof fn counts_its_squares(grid: Grid, marks: [Mark]) {
  require is_grid_of(grid, marks)
  claim every row in grid.rows {
    is_score_of(row.scores.exceptions, in_square(marks, Square {
      trigger: row.trigger,
      letter: none,
    }))
      and every i, letter in grid.letters {
        is_score_of(row.scores.letters[i], in_square(marks, Square {
          trigger: row.trigger,
          letter,
        }))
      }
  }
}

pub spec fn are_scores_of(line: Scores, letters: [Letter], marks: [Mark]) -> Bool {
  is_score_of(line.total, marks)
    and is_score_of(line.exceptions, marks.filter(mark => mark.phrase.basis is :exception))
    and line.letters.size == letters.size
    and every i, letter in letters {
      is_score_of(
        line.letters[i],
        marks.filter(mark => mark.phrase.basis is not :exception and mark.phrase.letter == letter),
      )
    }
}

pub spec fn is_score_of(score: Score, marks: [Mark]) -> Bool {
  score.asked == marks.size and score.right == marks.count(mark => mark.is_right)
}
