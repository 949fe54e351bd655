// Adds up marks by their type of mutation. Like the grid, it never reads the course.
import ../share/mutations { Mutation, type_of }
import ../share/rounds { Mark }
import ../share/scores { Score }
import ./marking { Mistake }

// The last three split her slips by what she did instead.
pub data TypeRow {
  mutation: Mutation,
  score: Score = Score {},
  left_unchanged: Int = 0,
  another_type: Int = 0,
  other: Int = 0,
}

// Running totals. Only the proofs keep the marks themselves.
pub type TypeTally {
  rows: Map<Mutation, TypeRow> = Map(),
  added: ProofOnly<List<Mark>> = proof_only([]),
}
  claim every mutation: Mutation { is_row_of(row_in(@rows, mutation), mutation, @added) }

pub spec fn TypeTally.marks(self) -> [Mark] { @added }

pub fn TypeTally.new() -> TypeTally {
  claim result.marks().is_empty()

  TypeTally {}
}

pub fn TypeTally.add(edit self, mark: Mark) {
  claim identical(@marks(), old @marks() + [mark])

  if type_of(mark.phrase) is some(mutation) {
    @rows.get_or_insert(mutation, TypeRow { mutation }).add(mark.is_right, marking.mistake_in(mark))
    prove identical(of_type(@added + [mark], mutation), of_type(@added, mutation) + [mark])
    prove is_row_of(row_in(@rows, mutation), mutation, @added + [mark])
  }

  prove every other: Mutation {
    type_of(mark.phrase) == other
      or identical(of_type(@added + [mark], other), of_type(@added, other))
  }

  @added = proof_only(@added + [mark])
}

fn TypeRow.add(edit self, is_right: Bool, mistake: Mistake?) {
  @score.add(is_right)
  if is_right { return }

  match mistake {
    some(:left_unchanged) => @left_unchanged += 1
    some(:used(used)) if used != @mutation => @another_type += 1
    else => @other += 1
  }
}

pub fn TypeTally.table(self) -> List<TypeRow> {
  claim is_table_of(result, @marks())

  Mutation.all.map(mutation => row_in(@rows, mutation)).filter(row => row.score.asked > 0)
}

fn row_in(rows: Map<Mutation, TypeRow>, mutation: Mutation) -> TypeRow {
  rows.get(mutation) else TypeRow { mutation }
}

// ## What the claims mean

// Just the types that have marks get a row, and each row counts just the marks of its type.
pub spec fn is_table_of(rows: [TypeRow], marks: [Mark]) -> Bool {
  misses_none = every mutation: Mutation {
    of_type(marks, mutation).is_empty() or any row in rows { row.mutation == mutation }
  }

  misses_none and every row in rows { row.score.asked > 0 and is_row_of(row, row.mutation, marks) }
}

pub spec fn of_type(marks: [Mark], mutation: Mutation) -> [Mark] {
  marks.filter(mark => type_of(mark.phrase) == mutation)
}

pub spec fn is_row_of(row: TypeRow, mutation: Mutation, marks: [Mark]) -> Bool {
  own = of_type(marks, mutation)
  row.mutation == mutation
    and row.score.asked == own.size
    and row.score.right == own.count(mark => mark.is_right)
    and row.left_unchanged == own.count(mark => marking.mistake_in(mark) == :left_unchanged)
    and row.another_type
      == own.count(mark => marking.mistake_in(mark) is some(:used(used)) and used != mutation)
    and row.score.right + row.left_unchanged + row.another_type + row.other == row.score.asked
}
