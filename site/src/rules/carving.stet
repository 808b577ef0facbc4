// Carves a word on an unbroken stone.
import ./fragment { Fragment }
import ./inscription { a_run_adds_its_text, inscription }
import ./ogham { Letter, Mark }
import ./stack { has_six_in_a_row }

pub fn text_of(letters: [Letter]) -> Text {
  claim result == letters.flat_map(letter => letter.text.bytes)

  letters.map(letter => letter.text).join("")
}

// A longer word is carved close, so that its stone isn't needlessly tall. Links and the quarry rely
// on this number.
const longest_spaced_word = 8

// The stone has a blank at each end.
pub fn carve(letters: [Letter]) -> Fragment {
  claim reads_as(result.marks, letters)

  // A short word has one blank after each letter, and a long one has no blank that it could spare.
  // The 8 is a bare number on purpose, so that a change to longest_spaced_word can't pass
  // unnoticed.
  claim if letters.size <= 8 { result.marks == spaced(letters) }
  claim if letters.size > 8 { has_only_needed_blanks(result.marks) }

  // `Gift.puzzle` needs this, to show that a close word has the four marks that `shatter` requires.
  claim result.marks.size > letters.size

  marks = if letters.size <= longest_spaced_word {
    carve_spaced(letters)
  } else {
    carve_close(letters)
  }

  Fragment { bottom: :worn, marks, top: :worn }
}

fn carve_spaced(letters: [Letter]) -> List<Mark> {
  var marks: List<Mark> = [:blank]
  for at, letter in letters {
    invariant marks == spaced(letters[..at]) and reads_as(marks, letters[..at])

    add_strokes(edit marks, letter)
    marks.push(:blank)
  }

  marks
}

fn carve_close(letters: [Letter]) -> List<Mark> {
  var marks: List<Mark> = [:blank]
  for at, letter in letters {
    invariant marks.size > at and reads_as(marks, letters[..at]) and has_only_needed_blanks(marks)
    invariant marks.last() == if at == 0 { Mark.blank } else { letters[at - 1].mark }
    invariant at > 0 or marks.size == 1

    // Like strokes need a blank between them, or they'd be read as one letter.
    if marks.last() == letter.mark { marks.push(:blank) }
    add_strokes(edit marks, letter)
  }

  marks.push(:blank)
  marks
}

fn add_strokes(edit marks: List<Mark>, letter: Letter) {
  proved require marks.last() != letter.mark
  claim marks == old marks + List.filled(letter.strokes, letter.mark)
  claim inscription(marks) == inscription(old marks) + letter.text.bytes

  spec below = marks.size
  marks.grow_by(letter.strokes, letter.mark)
  proof a_run_adds_its_text(marks, below, letter.mark)
}

spec fn reads_as(marks: [Mark], letters: [Letter]) -> Bool {
  inscription(marks) == letters.flat_map(letter => letter.text.bytes)
    and not has_six_in_a_row(marks)
}

spec fn spaced(letters: [Letter]) -> [Mark] {
  [Mark.blank] + letters.flat_map(letter => List.filled(letter.strokes, letter.mark) + [Mark.blank])
}

// Whether each blank, apart from those at the ends, is all that parts two like strokes.
spec fn has_only_needed_blanks(marks: [Mark]) -> Bool {
  every at in 1..marks.size - 1 {
    if marks[at] == :blank { marks[at - 1] != :blank and marks[at - 1] == marks[at + 1] }
  }
}
