import ../src/helpers/samples { marks_of, phrase }

test "the half whose swap puts her right is the cause" {
  expect cause(marks_of("+dy cath")) is none and cause([]) is none
  expect cause(marks_of("-dy cath, +ei cath")) == :trigger
  expect cause(marks_of("-dy cath, +dy pen")) == :letter
  expect cause(marks_of("-dy cath, -dy pen, +ei pen")) == :trigger
  expect cause(marks_of("-dy cath, -ei cath, +ei pen")) == :letter
}

test "if she never gets it right, what stayed the same is blamed, or else both halves" {
  expect cause(marks_of("-dy cath, -dy pen")) == :trigger
  expect cause(marks_of("-dy cath, -ei cath")) == :letter
  expect cause(marks_of("-dy cath, -ei cath, -ei pen")) == :both
}

test "a follow-up that tests nothing blames nothing" {
  follow_up = each("", ", +dy afal", ", +dy chwaer", ", +dy ci", ", -dy ci", ", -dy gêm")
  expect cause(marks_of("-dy cath{follow_up}")) == :unclear
  expect cause(marks_of("-dy llaw, +fy llaw")) == :unclear
}

test "a slip on an exception is the exception's, unless she misses the usual pattern too" {
  expect cause(marks_of(each("-dy gêm", "-dy gêm, +dy gardd", "-dy gêm, +ei gêm"))) == :exception
  expect cause(marks_of("-dy gêm, -dy gardd, +ei gardd")) == :trigger
  expect cause(marks_of("-dy gêm, -dy gardd, -ei gardd")) == :unclear
}

test "the word that's called an exception is the exception, however long the round" {
  marks = marks_of(
    each("-dy gêm, +dy gardd", "-dy gêm, -dy gardd, +a gardd", "-dy gêm, -dy afal, -ei afal")
  )
  expect cause(marks) == :exception and suspect(marks).word.text == "gêm"
}

test "a round can't hold a follow-up that changes both halves, or neither" {
  expect is_chain(marks_of("-dy cath"), phrase(each("dy pen", "fy cath")))
  expect not is_chain(marks_of("-dy cath"), phrase(each("fy pen", "dy cath")))
  expect not is_chain(marks_of("-dy cath, -dy pen, +fy cath"), none)
  expect not is_chain(marks_of("+dy cath"), phrase("dy pen"))
}

test "a round that's well played has no fourth phrase" {
  marks = marks_of("-dy cath, -dy pen, -ei pen")
  expect Round { marks }.is_well_played()
  expect not Round { marks, asking: phrase("ei mam") }.is_well_played()
  expect not Round { marks: marks + marks_of("+ei mam") }.is_well_played()
}
