// What a volunteer does in a scene, by calling the server as the page would.
import server/scenarios { TestClient }
import ../../share/alphabet { Letter }
import ../../share/rounds { Round }
import ../blame
import ../grid { Grid, Square }
import ../practice { Answer, Question }
import ../progress
import ./accounts { joined }

// Returns the question that's waiting, and starts a round if there's none.
pub fn asked(volunteer: TestClient) -> Question {
  volunteer.send(Server.practice.start(none))
  :asking(waiting) = volunteer.send(Server.practice.stage()) else panic("nothing was asked")
  waiting
}

pub fn reply(volunteer: TestClient, typed: Answer) {
  volunteer.send(Server.practice.answer(asked(volunteer).turn, typed))
}

// Plays a round that opens with this letter.
pub fn practise(volunteer: TestClient, letter: Letter, answers: [Str]) {
  volunteer.send(Server.practice.start(:letter(letter)))
  for typed in answers { reply(volunteer, typed) }
}

// Leaves the word unchanged.
pub fn miss(volunteer: TestClient) { reply(volunteer, asked(volunteer).word.text) }

// Leaves every phrase of a round unchanged.
pub fn miss_a_round(volunteer: TestClient) {
  volunteer.send(Server.practice.start(none))
  while volunteer.send(Server.practice.stage()) is :asking(_) { miss(volunteer) }
}

// The right answer in `two_phrases`.
pub table softened(word: Str) -> Answer {
  "ci"  => "gi"
  "pen" => "ben"
  else  => "lyfr"
}

// Gives the right answer in `small_course`.
pub fn aspirate(volunteer: TestClient) {
  reply(volunteer, if asked(volunteer).word.text == "ci" { "chi" } else { "phen" })
}

// Each row's squares in order, with Exceptions last, whether or not they're empty.
pub fn squares_in(grid: Grid) -> List<Square> {
  var found = List<Square>()
  for row in grid.rows {
    for letter in grid.letters { found.push(Square { trigger: row.trigger, letter }) }
    found.push(Square { trigger: row.trigger, letter: none })
  }

  found
}

// Her weak triggers and letters, worked out from the rounds under Latest slips.
pub fn blamed_in(volunteer: TestClient) -> List<Text> {
  slips = volunteer.send(Server.progress.mine(:all_time)).latest_slips
  blamed = slips.flat_map(it => blame.blamed(Round { marks: it.marks }))
  Set.of(blamed.map(topic => topic.label())).keys().sorted()
}

// ## Volunteers who have already practised

// In `two_phrases`, she ends with 1 of 4 right on c and 3 of 4 on p. Two slips are traced to c, and
// one to "dy".
pub fn nia_after_practice() -> TestClient {
  nia = joined("nia")
  practise(nia, :c, ["gi"])
  practise(nia, :c, ["ci", "ben"])
  practise(nia, :c, ["nghi", "ben"])
  practise(nia, :p, ["pen", "ci"])
  practise(nia, :p, ["ben"])
  nia
}

// In `small_course`, she has missed two rounds of three phrases.
pub fn nia_without_the_aspirate() -> TestClient {
  nia = joined("nia")
  for _ in 0..2 { miss_a_round(nia) }
  nia
}
