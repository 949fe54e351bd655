// The grid of triggers and first letters.
import fields
import extra/data_table { Column }
import ../../share/alphabet { Letter }
import ../../share/scores { Level, Score }
import ../../share/topics { Topic }
import ../../src/grid { Grid, GridRow, Scores, Square }

const one_page = data_table.Query { page_size: 1_000 }

// `position` is the row's place in the grid, and is none for the totals.
data Line { label: Text, position: Int? }

Line is fields.Fields

fn lines_of(grid: Grid) -> List<Line> {
  triggers =
    List.filled_by(grid.rows.size, i => Line { label: grid.rows[i].trigger.label(), position: i })

  triggers + [Line { label: "All triggers", position: none }]
}

fn columns_of(grid: Grid) -> List<Column> {
  var columns: List<Column> = [
    data_table.column("label", "Trigger", sortable: false),
    score_column("total", "All"),
  ]
  for letter in grid.letters { columns.push(score_column(letter.name, letter.name)) }
  if grid.overall.exceptions.asked > 0 { columns.push(score_column("exceptions", "Exceptions")) }
  columns
}

fn score_column(field: Str, label: Str) -> Column {
  data_table.column(field, label, has_data: false)
}

fn score_in(grid: Grid, scores: Scores, field: Str) -> Score {
  if grid.letters.find_where(letter => letter.name == field) is some(i) { return scores.letters[i] }
  if field == "total" { scores.total } else { scores.exceptions }
}

pub fn column_label(square: Square) -> Str { square.letter?.name else "Exceptions" }

// This goes by the row's place, since a rewritten trigger has several rows.
pub fn square_id(grid: Grid, square: Square) -> HtmlName {
  position = grid.rows.find_where(row => row.trigger == square.trigger) else -1
  "square-{position}-{column_label(square)}"
}

// The headings of the topics in `weak` are picked out.
pub view GridTable(
  grid: Grid,
  weak: [Topic],
  can_open: Bool = false,
  opened: Square? = none,
  on.open: Square,
) {
  live lines = lines_of(grid)
  live columns = columns_of(grid)
  live table = data_table.table(@lines, line => "{line.position else -1}", @columns, one_page)

  <data_table.Table
    table={@table}
    label="Right answers by trigger and first letter"
    cards={false}
    class="heat pin-first"
  >
    view header(_index, column) {
      is_weak = Letter.from_name(column.field) is some(letter) and weak.has(:letter(letter))
      <th scope="col">
        <span class="of-letter" class.topic={is_weak}>{column.label}</span>
      </th>
    }
    view cell(line, field) {
      <Cell
        grid={grid}
        line={line}
        field={field}
        weak={weak}
        can_open={can_open}
        opened={opened}
        on.open={on.open(value)}
      />
    }
  </data_table.Table>
  <p class="row legend">
    for level in Level.all { <span class="score {level.name}">{level.label}</span> }
    <span class="muted">
      "Each square is right answers out of those asked. A tinted heading is a weak spot."
      if can_open { " Press a square to see its answers." }
    </span>
  </p>
}

view Cell(
  grid: Grid,
  line: Line,
  field: Str,
  weak: [Topic],
  can_open: Bool,
  opened: Square?,
  on.open: Square,
) {
  row: read GridRow? = grid.rows.get(line.position else -1)

  if field == "label" {
    is_weak = row is some(found) and weak.has(:trigger(found.trigger))
    <span class="of-trigger" class.topic={is_weak} class.totals={row is none}>{line.label}</span>
  } else {
    score = score_in(grid, row?.scores else grid.overall, field)
    if score.level() is some(level) {
      tip = "{line.label}, {field}: {score.right} right out of {score.asked}"
      if can_open and field != "total" and row is some(found) {
        square = Square { trigger: found.trigger, letter: Letter.from_name(field) }
        <button
          id={square_id(grid, square)}
          class="plain score {level.name}"
          data-tip={tip}
          aria-label={tip}
          aria-current={if opened == square { "true" }}
          on.click={on.open(square)}
        >
          "{score.right}/{score.asked}"
        </button>
      } else {
        <span class="score {level.name}" data-tip={tip}>"{score.right}/{score.asked}"</span>
      }
    } else {
      <span class="score untried" aria-hidden="true">"·"</span>
    }
  }
}
