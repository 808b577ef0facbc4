import sha256
import ../testing/samples { tallest_close_word, tallest_spaced_word }
import ./board { Board }
import ./fragment { notation }
import ./solver

test "a gift that can't be carved says why" {
  expect Gift("kate", "A name") fails Flaw.no_such_letter('k')
  expect Gift("a b", "A name") fails Flaw.no_such_letter(' ')
  expect Gift("ng", "A letter") fails Flaw.too_short
  expect Gift("salamanders", "Lizards") fails Flaw.too_long
  expect Gift("cat", "  ") fails Flaw.no_clue
  expect Gift("cat", "é".repeat(101)) fails Flaw.clue_too_long
  expect Gift("salamander", "é".repeat(100)).letters.size == 10
}

test "NG counts as one of a gift's letters, but as two in its answer" {
  expect Gift("strangers", "Who?").letters.size == 8
  expect Gift("singinging", "What?").puzzle().answers == ["SINGINGING"]
  expect Gift("strengthens", "What?").letters.size == 10
  expect Gift("ng".repeat(10), "Ten").letters.size == 10
  expect Gift("ng".repeat(10) + "a", "Eleven") fails Flaw.too_long
}

fn can_be_restored(gift: Gift) -> Bool {
  puzzle = gift.puzzle()
  solver.finish([], Board(puzzle.fragments).tray, puzzle.answers) is not none
    and puzzle.fragments.size <= 7
    and puzzle.fragments.all(fragment => fragment.marks.size >= 2)
}

test "every gift can be restored" (gift: Gift) { expect can_be_restored(gift) }

test "the smallest, tallest and most repetitive spaced words can be restored" {
  expect can_be_restored(Gift(each("ab", tallest_spaced_word, "iiiiiiii", "aaaaaaaa"), "A clue"))
}

test "the smallest, tallest and most repetitive close words can be restored" {
  word =
    each("ababababa", tallest_close_word, "nqrinqrinq", "aaaaaaaaaa", "mgmgmgmgmg", "ng".repeat(10))
  expect can_be_restored(Gift(word, "A clue"))
}

test "every word of 9 or 10 letters gets a link, to a stone that can be restored" (seed: u32) {
  var rng = random.new(seed)
  letters = List.filled_by(9 + rng.below(2), _ => Letter.all[rng.below(20)])
  word = text_of(letters)
  gift = from_code(Gift(word, "A clue").code()) else panic("the link was refused")
  expect gift.puzzle().answers == [word] and can_be_restored(gift)
}

test "a link brings back its gift" (letters: List<Letter>, clue: Text) {
  gift = Gift(text_of(letters), clue) catch _ { return }
  expect from_code(gift.code()) == gift
}

test "a link that's cut short is refused" {
  code = Gift("cat", "It purrs. So: prr.").code()
  expect from_code(code)?.clue == "It purrs. So: prr."
  expect from_code(code[..each(0..code.size)]) is none
}

test "no link causes a panic" (code: Text, content: Text) {
  _ = from_code(code)?.puzzle()
  _ = from_code(codec.base64_url(content))?.puzzle()
}

// These links and their puzzles were recorded from the page as it first shipped. People may have
// such links, so a change to how stones break has to leave them alone.
test "a link that has been sent still gives the puzzle that it gave then" {
  (word, clue, code, fragments) = each(
    ("AB", "Two letters", "QUI6VHdvIGxldHRlcnMK", "slope .>. worn, slope o. worn"),
    (
      "CAT",
      "It purrs.",
      "Q0FUOkl0IHB1cnJzLgo",
      "slope .o. slope, slope <<<. worn, slope >>>>. worn",
    ),
    (
      "SONG",
      "Sing it: la >>> ???",
      "U09ORzpTaW5nIGl0OiBsYSA-Pj4gPz8_Cg",
      "slope ///. worn, worn .>>>> slope, slope .oo. slope",
    ),
    (
      "STRANGERS",
      "Níl aithne agat orthu?",
      "U1RSQU5HRVJTOk7DrWwgYWl0aG5lIGFnYXQgb3J0aHU_Cg",
      "wave .///.o wave, wave //// wave, horns .>>> wave, worn .<<<<. wave, "
        + "wave .///// horns, wave /.oooo wave, worn .>>>>. wave",
    ),
    (
      "TANGERINE",
      "A small orange.",
      "VEFOR0VSSU5FOkEgc21hbGwgb3JhbmdlLgo",
      "wave .///.o wave, dale ////. wave, wave oooo. worn, wave .ooooo wave, "
        + "wave .>>>. worn, hill /.oooo wave, wave .<<<<< wave",
    ),
  )

  puzzle = (from_code(code) else panic("the link was refused")).puzzle()
  expect puzzle.answers == [word] and puzzle.clue == clue
  expect puzzle.fragments.map(notation).join(", ") == fragments
  expect Gift(word, clue).code() == code
}

// A few links could miss a small change, such as to the odds that a fragment is turned.
test "400 recorded links of 2 to 8 letters still give the puzzles that they first gave" {
  var puzzles = ""
  for number in 0..400 {
    letters = List.filled_by(2 + number % 7, at => Letter.all[(number + at * (number / 20)) % 20])
    gift = Gift { letters, clue: "Clue {number}" }
    puzzles.add("{gift.code()} {gift.puzzle().fragments.map(notation).join(", ")}\n")
  }

  expect codec.hex(sha256.sha256(puzzles))
    == "bf8e189bd3135cedec9274c6bc8f0b840654662a87c9ecd4ad90bcd5313c8ae5"
}

// These were recorded when the workshop first took such words.
test "400 recorded links of 9 or 10 letters still give the puzzles that they first gave" {
  var puzzles = ""
  for number in 0..400 {
    letters = List.filled_by(9 + number % 2, at => Letter.all[(number + at * (number / 20)) % 20])
    gift = Gift { letters, clue: "Clue {number}" }
    puzzles.add("{gift.code()} {gift.puzzle().fragments.map(notation).join(", ")}\n")
  }

  expect codec.hex(sha256.sha256(puzzles))
    == "974d385742d66e10f525aedcd6cbafb571a784cbe88dcf763f7aff25feb8068c"
}
