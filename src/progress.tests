import server/scenarios { TestClient, kill }
import ../share/alphabet { Letter }
import ../share/patterns { Pattern }
import ./account { joined }
import ./main { play }
import ./practice { reply, two_phrases }
import ./triggers { change_trigger, remove_trigger }
import ./vocabulary { change_word, remove_word }

with scenarios

// Plays a round that opens with this letter.
fn practise(volunteer: TestClient, letter: Letter, answers: [Str]) {
  volunteer.send(Server.practice.start(:letter(letter)))
  for typed in answers { reply(volunteer, typed) }
}

// She ends with 1 of 4 right on c and 3 of 4 on p. Two slips are traced to c, and one to "dy".
fn nia_after_practice() -> TestClient {
  nia = joined("nia")
  practise(nia, :c, ["gi"])
  practise(nia, :c, ["ci", "ben"])
  practise(nia, :c, ["nghi", "ben"])
  practise(nia, :p, ["pen", "ci"])
  practise(nia, :p, ["ben"])
  nia
}

test "nothing that the editor does later alters her marks, and nor does a restart" {
  play(() => {
    ((editor, dy), nia) = (two_phrases(), nia_after_practice())
    earned = nia.send(Server.progress.mine(:all_time))
    ci = editor.send(Server.vocabulary.list())[0].id
    match each(0..6) {
      0 => change_trigger(editor, dy, trigger => { trigger.changes = Pattern.nasal.changes() })
      1 => change_trigger(editor, dy, trigger => { trigger.text = "fy" })
      2 => change_word(editor, ci, word => { word.never_mutates = true })
      3 => change_word(editor, ci, word => { word.text = "chwaer" })
      4 => remove_word(editor, ci)
      else => remove_trigger(editor, dy)
    }

    kill()
    scenarios.start([])
    later = nia.send(Server.progress.mine(:all_time))
    expect later.report == earned.report and later.latest_slips == earned.latest_slips
    expect later.report.grid.overall.total.asked == 8
  })
}
