// Carves a word on a stone, and breaks that into a puzzle.
import random
import unicode
import ./fragment { Break, End, Fragment }
import ./inscription { a_run_adds_its_text, inscription }
import ./ogham { Letter, Mark }
import ./stack { assembled, breaks_fit, has_six_in_a_row }

pub type NoSuchLetter { pub character: Char }

// Case and the Irish accents are ignored, and NG is taken as the one letter.
pub fn letters_of(word: Str) -> List<Letter> {
  var letters: List<Letter> = []
  for character in unicode.nfc(unicode.lower(unicode.trim(word))).chars {
    letter = Letter.from_name("{unaccented(character)}") else fail NoSuchLetter { character }
    if letter == :g and letters.last() == :n {
      letters[letters.size - 1] = :ng
    } else {
      letters.push(letter)
    }
  }

  letters
}

fn unaccented(character: Char) -> Char {
  match character {
    'á' => 'a'
    'é' => 'e'
    'í' => 'i'
    'ó' => 'o'
    'ú' => 'u'
    else => character
  }
}

pub fn text_of(letters: [Letter]) -> Text {
  claim result == letters.flat_map(letter => letter.text.bytes)

  letters.map(letter => letter.text).join("")
}

// A longer word is carved close, so that its stone isn't needlessly tall. Links and the quarry rely
// on this number.
const longest_spaced_word = 8

// An unbroken stone, with a blank at each end.
pub fn carve(letters: [Letter]) -> Fragment {
  claim inscription(result.marks) == text_of(letters) and not has_six_in_a_row(result.marks)
  claim result.marks.size > letters.size
  claim if letters.size <= 8 { result.marks.size > 2 * letters.size }

  // A short word has one blank after each letter, and a long one has no blank that it could spare.
  claim if letters.size <= 8 { result.marks == spaced(letters) }
  claim if letters.size > 8 { has_only_needed_blanks(result.marks) }

  is_spaced = letters.size <= longest_spaced_word
  var marks: List<Mark> = [:blank]
  for at, letter in letters {
    invariant marks.last() == :blank or (at < letters.size and marks.last() != letters[at].mark)
    invariant marks.size > (if is_spaced { 2 * at } else { at }) and not has_six_in_a_row(marks)
    invariant inscription(marks) == letters[..at].flat_map(it => it.text.bytes)
    invariant is_spaced or has_only_needed_blanks(marks)
    invariant if not is_spaced and 0 < at < letters.size and marks.last() == :blank {
      marks[marks.size - 2] == letters[at].mark
    }

    invariant at > 0 or marks.size == 1

    spec below = marks.size
    marks.grow_by(letter.strokes, letter.mark)
    proof a_run_adds_its_text(marks, below, letter.mark)

    // Even a close word needs a blank between like strokes, or they'd be read as one letter.
    is_last = at == letters.size - 1
    if is_spaced or is_last or letters[at + 1].mark == letter.mark { marks.push(:blank) }
  }

  Fragment { bottom: :worn, marks, top: :worn }
}

spec fn spaced(letters: [Letter]) -> [Mark] {
  [Mark.blank] + letters.flat_map(letter => List.filled(letter.strokes, letter.mark) + [Mark.blank])
}

// Whether each blank, apart from those at the ends, is all that parts two like strokes.
spec fn has_only_needed_blanks(marks: [Mark]) -> Bool {
  every at in 1..marks.size - 1 {
    if marks[at] == :blank { marks[at - 1] != :blank and marks[at - 1] == marks[at + 1] }
  }
}

const most_fragments = 7

// Breaks a stone into fragments of about four steps, with no regard for its letters.
pub fn shatter(stone: Fragment, edit rng: random.Rng) -> List<Fragment> {
  require stone.marks.size >= 4
  claim result.size <= 7
  claim breaks_fit(result) and assembled(result) == stone.marks

  // With only a few shapes, some breaks fit in more than one place.
  shapes = rng.sample(Break.all, 3)
  count = (stone.marks.size / 4).clamp(2, most_fragments)
  var fragments: List<Fragment> = [], start = 0, bottom = stone.bottom
  for at in 1..count {
    invariant 0 <= start <= stone.marks.size and assembled(fragments) == stone.marks[..start]

    end = at * stone.marks.size / count + rng.below(2)
    top = End.broken(shapes[rng.below(shapes.size)])
    fragments.push(Fragment { bottom, marks: stone.marks[start..end], top })
    (start, bottom) = (end, top)
  }

  fragments.push(Fragment { bottom, marks: stone.marks[start..], top: stone.top })
  fragments
}

// Whether `scattered` has each of the fragments once, in any order and either way up.
pub spec fn is_scattering(scattered: [Fragment], fragments: [Fragment]) -> Bool {
  any order: List<Fragment> {
    is_permutation(order, fragments) and is_in_order(scattered, order)
  }
}

spec fn is_in_order(scattered: [Fragment], order: [Fragment]) -> Bool {
  scattered.size == order.size
    and (every at, fragment in order {
      scattered[at] == fragment or scattered[at] == fragment.turned()
    })
}

// Shuffles the fragments, and turns about half of them over.
pub fn scatter(take fragments: List<Fragment>, edit rng: random.Rng) -> List<Fragment> {
  claim is_scattering(result, old fragments)

  rng.shuffle(edit fragments)

  // Links rely on these draws, and `float` is promised not to change, where `chance` isn't.
  scattered =
    fragments.map(fragment => if rng.float() < 0.5 { fragment.turned() } else { fragment })
  prove is_in_order(scattered, fragments)
  scattered
}
