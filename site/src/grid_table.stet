// The grid of triggers and first letters.
import fields
import extra/data_table
import ../../share/alphabet { Letter }
import ../../share/scores { Level, Score }
import ../../share/topics { Topic }
import ../../src/grid { Grid, GridRow, Scores, Square }

// The grid has no pager, so this page has to hold all its rows, and any more aren't drawn. 1,000 is
// simply far more than a course needs: the starter set has 17 triggers, and a rewriting adds a row.
// data_table's list without pages wouldn't do, since that scrolls inside a box of fixed height.
const one_page = data_table.Query { page_size: 1_000 }

// ## Rows

// `position` is the row's place in the grid, and is none for the totals.
data Line { id: Text, label: Text, position: Int? }

Line is fields.Fields

fn lines_of(grid: Grid) -> List<Line> {
  triggers = List.filled_by(grid.rows.size, i => Line {
    id: "{i}",
    label: grid.rows[i].trigger.label(),
    position: i,
  })

  triggers + [Line { id: "totals", label: "All triggers", position: none }]
}

fn Line.row_in(self, grid: Grid) -> read GridRow? { grid.rows.get(try @position) }

// ## Columns

// These come after the triggers. As in a `Square`, the letter is none under Exceptions.
type Column = total | squares(letter: Letter?)

// data_table knows a column by this name, and a square's tip has it too.
table Column.field(self) -> Str {
  :total                 => "total"
  :squares(some(letter)) => letter.name
  :squares(none)         => "exceptions"
}

table Column.label(self) -> Str {
  :total                 => "All"
  :squares(some(letter)) => letter.name
  :squares(none)         => "Exceptions"
}

pub fn column_label(square: Square) -> Text { Column.squares(square.letter).label() }

fn columns_by_field(grid: Grid) -> Map<Text, Column> {
  var columns: List<Column> = [:total]
  for letter in grid.letters { columns.push(:squares(letter)) }
  if grid.overall.exceptions.asked > 0 { columns.push(:squares(none)) }
  Map.of(columns, column => (Text(column.field()), column))
}

// ## Scores

// A score as it's drawn. A total has no `square`, so it doesn't open.
data Tile { level: Level, text: Text, tip: Text, square: Square? }

// Returns none if nothing has been asked there.
fn tile_in(grid: Grid, line: Line, column: Column) -> Tile? {
  row = line.row_in(grid)
  score = score_in(grid, row?.scores else grid.overall, column)
  Tile {
    level: try score.level(),
    text: "{score.right}/{score.asked}",
    tip: "{line.label}, {column.field()}: {score.right} right out of {score.asked}",
    square: if row is some(found) and column is :squares(letter) {
      Square { trigger: found.trigger, letter }
    } else {
      none
    },
  }
}

fn score_in(grid: Grid, scores: Scores, column: Column) -> Score {
  match column {
    :total => scores.total
    :squares(none) => scores.exceptions
    :squares(some(letter)) => scores.letters[grid.letters.find(letter) else panic("no such column")]
  }
}

// This goes by the row's place, since a rewritten trigger has several rows. It's none if the grid
// doesn't have that row.
pub fn square_id(grid: Grid, square: Square) -> HtmlName? {
  position = try grid.rows.find_where(row => row.trigger == square.trigger)
  "square-{position}-{column_label(square)}"
}

// ## The table

// The headings of the topics in `weak` are picked out.
pub view GridTable(
  grid: Grid,
  weak: [Topic],
  can_open: Bool = false,
  opened: Square? = none,
  on.open: Square,
) {
  live lines = lines_of(grid)
  live columns = columns_by_field(grid)
  live headings = [data_table.column("label", "Trigger", sortable: false)]
    + @columns.map((field, column) => data_table.column(field, column.label(), has_data: false))
  live table = data_table.table(@lines, line => line.id, @headings, one_page)

  <data_table.Table
    table={@table}
    label="Right answers by trigger and first letter"
    cards={false}
    class="heat pin-first"
  >
    view header(_index, heading) {
      is_weak =
        @columns.get(heading.field) is some(:squares(some(letter))) and weak.has(:letter(letter))
      <th scope="col">
        <span class="of-letter" class.topic={is_weak}>{heading.label}</span>
      </th>
    }
    view cell(line, field) {
      if @columns.get(field) is some(column) {
        match tile_in(grid, line, column) {
          none => <span class="score untried" aria-hidden="true">"·"</span>
          some(tile) => if can_open and tile.square is some(square) {
            <TileButton
              tile={tile}
              id={square_id(grid, square)}
              aria-current={if opened == square { "true" }}
              on.click={on.open(square)}
            />
          } else {
            <span class="score {tile.level.name}" data-tip={tile.tip}>{tile.text}</span>
          }
        }
      } else {
        <RowLabel grid={grid} line={line} weak={weak}/>
      }
    }
  </data_table.Table>
  <p class="row legend">
    for level in Level.all { <span class="score {level.name}">{level.label}</span> }
    <span class="muted">
      "Each square is right answers out of those asked. A tinted heading is a weak spot."
      if can_open { " Press a square to see its answers." }
    </span>
  </p>
}

view RowLabel(grid: Grid, line: Line, weak: [Topic]) {
  is_weak = line.row_in(grid) is some(row) and weak.has(:trigger(row.trigger))

  <span class="of-trigger" class.topic={is_weak} class.totals={line.position is none}>
    {line.label}
  </span>
}

view TileButton(tile: Tile, ...button) {
  <button class="plain score {tile.level.name}" data-tip={tile.tip} aria-label={tile.tip} ...>
    {tile.text}
  </button>
}
