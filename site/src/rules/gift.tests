import ./board { Board }
import ./solver
import ./stack { reading_of }

test "a word is carved whatever its case and accents" {
  expect letters_of(" SeÁn ") == [:s, :e, :a, :n]
  expect letters_of("Ringo") == [:r, :i, :ng, :o]
}

test "a gift that can't be carved says why" {
  expect Gift("kate", "A name") fails Flaw.no_such_letter('k')
  expect Gift("a b", "A name") fails Flaw.no_such_letter(' ')
  expect Gift("ng", "A letter") fails Flaw.too_short
  expect Gift("abcdefghi", "Letters") fails Flaw.too_long
  expect Gift("cat", "  ") fails Flaw.no_clue
  expect Gift("cat", "é".repeat(101)) fails Flaw.clue_too_long
  expect Gift("abcdefgh", "é".repeat(100)).letters.size == 8
}

test "a carved stone reads as its word" (letters: List<Letter>) {
  expect reading_of([carve(letters)]) == text_of(letters)
}

fn can_be_restored(gift: Gift) -> Bool {
  puzzle = gift.puzzle()
  solver.finish([], Board(puzzle.fragments).tray, puzzle.answers) is not none
    and puzzle.fragments.all(fragment => fragment.marks.size >= 2)
}

test "every gift can be restored" (gift: Gift) { expect can_be_restored(gift) }

test "so can the smallest, the tallest and the most repetitive" {
  expect can_be_restored(Gift(each("ab", "nqrinqri", "iiiiiiii", "aaaaaaaa"), "A clue"))
}

test "a link brings back its gift" (letters: List<Letter>, clue: Text) {
  gift = Gift(text_of(letters), clue) catch _ { return }
  expect from_code(gift.code()) == gift
}

test "a link that's cut short is refused" {
  code = Gift("cat", "It purrs. So: prr.").code()
  expect from_code(code)?.clue == "It purrs. So: prr."
  expect from_code(code[..each(0..code.size)]) is none
}

test "no link causes a panic" (code: Text, content: Text) {
  _ = from_code(code)?.puzzle()
  _ = from_code(codec.base64_url(content))?.puzzle()
}
