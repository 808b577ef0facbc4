import ./carving { text_of }
import ./typing { letters_of }

test "each grade has 50 words of its length, and all can be carved" {
  (grade, fewest, most) = each((Grade.easy, 3, 4), (Grade.middling, 5, 6), (Grade.hard, 7, 8))
  expect riddles_of(grade).size == 50
  for riddle in riddles_of(grade) {
    expect fewest <= riddle.word.size <= most
    expect text_of(letters_of(riddle.word)) == riddle.word
  }
}

test "no word or clue comes twice, and no clue contains its word" {
  riddles = easy + middling + hard
  expect Set.of(riddles.map(riddle => riddle.word)).size == 150
  expect Set.of(riddles.map(riddle => riddle.clue)).size == 150
  expect riddles.filter(riddle => riddle.clue.upper_ascii().contains(riddle.word)) == []
}
