test "a typed word gives its letters whatever its case and accents, with NG as one" {
  expect letters_of(" SeÁn ") == [:s, :e, :a, :n]
  expect letters_of("Ringo") == [:r, :i, :ng, :o]
}

test "each of the twenty letters can be typed in either case, and each vowel with its accent" {
  word = each(
    "blfsnhdtcqmgngzraouei",
    "BLFSNHDTCQMGNGZRAOUEI",
    "blfsnhdtcqmgngzráóúéí",
    "BLFSNHDTCQMGNGZRÁÓÚÉÍ",
  )
  expect letters_of(word) == Letter.all
}

// Some keyboards and pasted text give an accent as a character of its own, which looks the same.
test "an accent may follow its vowel" {
  expect letters_of("Sea\u{301}n") == [:s, :e, :a, :n]
  expect letters_of("a\u{301}o\u{301}u\u{301}E\u{301}I\u{301}") == [:a, :o, :u, :e, :i]
  expect letters_of("n\u{301}a") fails NoSuchLetter { .. }
}

test "the English letters that ogham lacks can't be typed" {
  character = each('j', 'k', 'p', 'v', 'w', 'x', 'y')
  expect letters_of("a{Char(character)}") fails NoSuchLetter { character: Char(character) }
}
