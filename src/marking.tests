import ../share/rounds { phrase }

test "capitals, accents, spaces and a retyped trigger are forgiven" {
  expect judge(phrase("fy tŷ"), each("nhŷ", " NHY ", "nhy\u{302}", "Fy  nhŷ")) == :right
}

test "the wrong beginning is a slip, and so is no answer" {
  expect judge(phrase("dy llaw"), each("llaw", "aw", "lllaw", "dy llaw", "", " ")) == :wrong
  expect judge(phrase("dy gêm"), "êm") == :wrong
}

test "the wrong ending is only a misspelling" {
  expect judge(phrase("dy cath"), each("gaht", "caht", "g")) == :misspelt
}

test "where an exception changes the ending, the ending is marked too" {
  years = Phrase { ..phrase("dy blwyddyn"), answer: "blynedd", basis: :exception }
  expect judge(years, "blynedd") == :right
  expect judge(years, each("blwyddyn", "flynedd")) == :wrong
}
