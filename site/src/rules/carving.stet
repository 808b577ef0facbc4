// Carves a word on a stone, and breaks that into a puzzle.
import random
import unicode
import ./fragment { Break, End, Fragment }
import ./ogham { Letter, Mark }
import ./stack { breaks_fit, marks_of }

pub type NoSuchLetter { pub character: Char }

// Case and the Irish accents are ignored, and NG is taken as the one letter.
pub fn letters_of(word: Str) -> List<Letter> {
  var letters: List<Letter> = []
  for character in unicode.lower(unicode.trim(word)).chars {
    letter = Letter.from_name("{unaccented(character)}") else fail NoSuchLetter { character }
    if letter == :g and letters.last() == :n {
      letters[letters.size - 1] = :ng
    } else {
      letters.push(letter)
    }
  }

  letters
}

fn unaccented(character: Char) -> Char {
  match character {
    'á' => 'a'
    'é' => 'e'
    'í' => 'i'
    'ó' => 'o'
    'ú' => 'u'
    else => character
  }
}

pub fn text_of(letters: [Letter]) -> Text { letters.map(letter => letter.text).join("") }

// An unbroken stone, with a blank before and after each letter.
pub fn carve(letters: [Letter]) -> Fragment {
  var marks: List<Mark> = [:blank]
  for letter in letters {
    marks.grow_by(letter.strokes, letter.mark)
    marks.push(:blank)
  }

  Fragment { bottom: :worn, marks, top: :worn }
}

const most_fragments = 7

// Breaks a stone into fragments of about four steps, with no regard for its letters.
pub fn shatter(stone: Fragment, edit rng: random.Rng) -> List<Fragment> {
  require stone.marks.size >= 4
  claim breaks_fit(result) and marks_of(result) == stone.marks

  // With only a few shapes, some breaks fit in more than one place.
  shapes = rng.sample(Break.all, 3)
  count = (stone.marks.size / 4).clamp(2, most_fragments)
  var fragments: List<Fragment> = [], start = 0, bottom = stone.bottom
  for at in 1..count {
    invariant 0 <= start <= stone.marks.size and marks_of(fragments) == stone.marks[..start]

    end = at * stone.marks.size / count + rng.below(2)
    top = End.broken(shapes[rng.below(shapes.size)])
    fragments.push(Fragment { bottom, marks: stone.marks[start..end], top })
    (start, bottom) = (end, top)
  }

  fragments.push(Fragment { bottom, marks: stone.marks[start..], top: stone.top })
  fragments
}

// Shuffles the fragments, and turns about half of them over.
pub fn scatter(take fragments: List<Fragment>, edit rng: random.Rng) -> List<Fragment> {
  rng.shuffle(edit fragments)

  // Links rely on these draws, and `float` is promised not to change, where `chance` isn't.
  fragments.map(fragment => if rng.float() < 0.5 { fragment.turned() } else { fragment })
}
