// The table of types of mutation, which goes with a grid.
import fields
import extra/data_table
import ../../share/mutations
import ../../src/type_table { TypeRow }

data Line { label: Text, right: Text, left_unchanged: Int, another_type: Int, other: Int }

Line is fields.Fields

fn Line.new(row: TypeRow) -> Line {
  Line {
    label: row.mutation.name,
    right: "{row.score.right}/{row.score.asked}",
    left_unchanged: row.left_unchanged,
    another_type: row.another_type,
    other: row.other,
  }
}

pub view TypesTable(rows: [TypeRow]) {
  live lines = rows.map(row => Line(row))
  live columns = [
    data_table.column("label", "Type", sortable: false),
    data_table.column("right", "Right", sortable: false, numeric: true),
    data_table.column("left_unchanged", "Left unchanged", sortable: false),
    data_table.column("another_type", "Another type", sortable: false),
    data_table.column("other", "Other", sortable: false),
  ]
  live table = data_table.table(@lines, line => line.label, @columns)

  <h3>"Types of mutation"</h3>
  <data_table.Table
    table={@table}
    label="Right answers and slips by type of mutation"
    cards={false}
    class="types"
  />
  <p class="legend muted">
    "The last three columns split the slips by what was written. A round counts here once it's over."
  </p>
}
