// The vocabulary, as a table to search and filter.
import fields
import icons { Icon }
import extra/data_table { DataTable }
import ../../share/alphabet
import ../../share/course { Word }
import ../../src/account
import ../../src/vocabulary { ListedWord }
import ./layout { Heading, Shell }

data WordRow { id: Text, text: Text, meaning: Text, kind: Text, letter: Text, exceptions: Text }

WordRow is fields.Fields

fn WordRow.new(listed: ListedWord) -> WordRow {
  word = listed.word
  WordRow {
    id: listed.id,
    text: word.text,
    meaning: word.meaning,
    kind: word.kind.label,
    letter: alphabet.first_letter(word.text)?.name else "",
    exceptions: describe_exceptions(word),
  }
}

fn describe_exceptions(word: Word) -> Text {
  var notes = word.exceptions.map(exception => Text(exception.form))
  if word.never_mutates { notes.push("never mutates") }
  notes.join(", ")
}

view VocabularyScreen() at "/vocabulary" in Shell {
  live words = await Server.vocabulary.list()
  live is_editor = await Server.account.is_editor()
  live columns = [
    data_table.column("text", "Welsh"),
    data_table.column("meaning", "English"),
    data_table.column("kind", "Kind", filter: true),
    data_table.column("letter", "First letter", filter: true),
    data_table.column("exceptions", "Exceptions"),
  ]
  live rows = @words.map(listed => WordRow(listed))
  live table = data_table.table(@rows, row => row.id, @columns, default_sort: "letter,text")

  <Heading title="Vocabulary" about="The words that phrases are built from.">
    if @is_editor {
      <a class="button primary" href="/vocabulary/new"><Icon name={icons.plus}/>"Add a word"</a>
    }
  </Heading>
  <DataTable table={@table} label="Vocabulary" empty="There are no words yet.">
    view cell(row, field) {
      match field {
        "text" => <a class="row-link welsh" lang="cy" href="/vocabulary/{row.id}">{row.text}</a>
        else => "{@table.cell_text(row, field)}"
      }
    }
  </DataTable>
}
