import ./fragment { notation, parse_fragment }
import ./stack { reading_of }

test "scattering gives every order, with each fragment either way up" {
  fragments = ["worn .> hill", "hill o< saw", "saw /. worn"].map(parse_fragment)
  var seen = Set<List<Fragment>>()
  for seed in 0..1000 {
    var rng = random.new(seed)
    seen.add(scatter(fragments, edit rng))
  }

  expect seen.size == 6 * 8
}

test "each of the twenty letters can be typed in either case, and each vowel with its accent" {
  word = each(
    "blfsnhdtcqmgngzraouei",
    "BLFSNHDTCQMGNGZRAOUEI",
    "blfsnhdtcqmgngzráóúéí",
    "BLFSNHDTCQMGNGZRÁÓÚÉÍ",
  )
  expect letters_of(word) == Letter.all
}

// Some keyboards and pasted text give an accent as a character of its own, which looks the same.
test "an accent may follow its vowel" {
  expect letters_of("Sea\u{301}n") == [:s, :e, :a, :n]
  expect letters_of("a\u{301}o\u{301}u\u{301}E\u{301}I\u{301}") == [:a, :o, :u, :e, :i]
  expect letters_of("n\u{301}a") fails NoSuchLetter { .. }
}

test "the English letters that ogham lacks can't be typed" {
  character = each('j', 'k', 'p', 'v', 'w', 'x', 'y')
  expect letters_of("a{Char(character)}") fails NoSuchLetter { character: Char(character) }
}

fn carved(word: Str) -> Text { notation(carve(letters_of(word))) }

test "a word of up to 8 ogham letters is spaced, and a longer one is carved close" {
  expect carved("tangerine") == "worn .<<<.o.///.oooo./////.ooooo.>>>>>.oooo. worn"
  expect carved("tangerines") == "worn .<<<o///oooo/////ooooo>>>>>oooo>>>>. worn"
  expect carved("salamander") == "worn .>>>>o>>o/o>>>>><<oooo/////. worn"
}

// With no blanks these would read QRISTINA, BERNADE?E and FRANGENTAL.
test "a close word keeps a blank between letters with the same kind of stroke, and no other" {
  expect carved("Christina") == "worn .<<<<.</////ooooo>>>><<<ooooo>>>>>o. worn"
  expect carved("Bernadette") == "worn .>oooo/////>>>>>o<<oooo<<<.<<<oooo. worn"
  expect carved("framgental") == "worn .>>>/////o/.//oooo>>>>><<<o>>. worn"
}

test "any two letters are read apart, at the foot, middle or top of a close word" {
  for lower in Letter.all {
    for upper in Letter.all {
      for at in [0, 4, 7] {
        others = letters_of("ahabama")
        letters = others[..at] + [lower, upper] + others[at..]
        expect reading_of([carve(letters)]) == text_of(letters)
      }
    }
  }
}
