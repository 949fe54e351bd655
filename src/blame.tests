import ./helpers/samples { marks_of, phrase }

test "a round that's still going on blames nothing" {
  expect blamed(Round { marks: marks_of("-dy cath, -dy pen"), asking: phrase("ei pen") }) == []
}
