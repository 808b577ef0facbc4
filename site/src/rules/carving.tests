import ./fragment { notation }
import ./stack { reading_of }
import ./typing { letters_of }

test "a carved stone reads as its word" (letters: List<Letter>) {
  expect reading_of([carve(letters)]) == text_of(letters)
}

fn carved(word: Str) -> Text { notation(carve(letters_of(word))) }

test "a word of up to 8 ogham letters is spaced, and a longer one is carved close" {
  expect carved("tangerine") == "worn .<<<.o.///.oooo./////.ooooo.>>>>>.oooo. worn"
  expect carved("tangerines") == "worn .<<<o///oooo/////ooooo>>>>>oooo>>>>. worn"
  expect carved("salamander") == "worn .>>>>o>>o/o>>>>><<oooo/////. worn"
}

// With no blanks these would read QRISTINA, BERNADE?E and FRANGENTAL.
test "a close word keeps a blank between letters with the same kind of stroke, and no other" {
  expect carved("Christina") == "worn .<<<<.</////ooooo>>>><<<ooooo>>>>>o. worn"
  expect carved("Bernadette") == "worn .>oooo/////>>>>>o<<oooo<<<.<<<oooo. worn"
  expect carved("framgental") == "worn .>>>/////o/.//oooo>>>>><<<o>>. worn"
}

test "any two letters are read apart, at the foot, middle or top of a close word" {
  for lower in Letter.all {
    for upper in Letter.all {
      for at in [0, 4, 7] {
        others = letters_of("ahabama")
        letters = others[..at] + [lower, upper] + others[at..]
        expect reading_of([carve(letters)]) == text_of(letters)
      }
    }
  }
}
