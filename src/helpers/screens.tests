// Using the page in a scene, and reading back what it shows.
import test_tabs { BrowserTab, css }
import server/scenarios { TestClient }

// ## The drill

// The trigger and the word that she's being asked.
pub fn halves(tab: BrowserTab) -> (Text, Text) {
  [trigger, word] = tab.texts(css(".half b")) else panic("no question is showing")
  (trigger, word)
}

pub fn check(tab: BrowserTab, typed: Str) {
  tab.type("Your answer", typed)
  tab.click("Check")
}

pub fn headline_for(volunteer: TestClient) -> Text {
  volunteer.open_tab("/").texts(css(".finding h2")).join("")
}

// The explanations under the finished phrases.
pub fn explained(tab: BrowserTab) -> List<Text> { tab.texts(css(".marks small")) }

// ## Weak spots and grids

// Her weak spots, apart from those that are inside a type.
pub fn entries_in(tab: BrowserTab) -> List<Text> { tab.texts(css(".spots > li > div > .topic")) }

pub fn inside_in(tab: BrowserTab) -> List<Text> { tab.texts(css(".inside .topic")) }

// Each of these two reads a table's cells row by row.
pub fn grid_in(tab: BrowserTab) -> Text {
  tab.texts(css(".heat th, .heat td")).filter(it => it != "").join(" ")
}

pub fn types_in(tab: BrowserTab) -> Text { tab.texts(css(".types td")).join(" ") }

// Finds a square by its row and column, as in "dy (your), c".
pub fn square_at(place: Str) -> Text { css(".heat [data-tip^='{place}:']") }
