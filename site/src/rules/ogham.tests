fn read(notation: Str) -> Text { spell(find_groups(parse_marks(notation))) }

test "each family has five letters, of one to five strokes" {
  expect read(">.>>.>>>.>>>>.>>>>>") == "BLFSN"
  expect read("<.<<.<<<.<<<<.<<<<<") == "HDTCQ"
  expect read("/.//.///.////./////") == "MGNGZR"
  expect read("o.oo.ooo.oooo.ooooo") == "AOUEI"
}

test "a blank or another kind of stroke ends a letter" {
  expect read(">>.>") == "LB"
  expect read(">>>") == "F"
  expect read(">><<o/") == "LDAM"
  expect read("..o...o..") == "AA"
}

test "more than five strokes are one unreadable group" {
  expect read(">>>>>>") == "?"
  expect read("o.//////////.o") == "A?A"
  expect find_groups(parse_marks(".<<<<<<<")) == [Group { mark: :left, start: 1, end: 8 }]
}

test "a bare stone says nothing" {
  expect read("") == ""
  expect read("...") == ""
}
