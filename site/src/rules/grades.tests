test "each grade has stones from 1 to 500" {
  for (name, grade) in [("easy", Grade.easy), ("middling", :middling), ("hard", :hard)] {
    for number in 1..=500 {
      expect Address.from_code("{name}-{number}") == Address { grade, number }
    }
  }
}

test "only a grade, a hyphen and a plain number from 1 to 500 name a stone" {
  code = each(
    "hard-0",
    "hard-501",
    "hard-037",
    "granite-3",
    "easy",
    "",
    "easy-",
    "-1",
    "easy--1",
    "easy-+1",
    "Easy-1",
    "easy-1 ",
    " easy-1",
    "easy-1.0",
    "easy-1-1",
    "easy-١",
    "easy-18446744073709551617",
  )
  expect Address.from_code(code) is none
}
