// The ogham alphabet, and how a line of marks is read.
import ./inscription { a_run_adds_its_text, inscription, run_text }

// A stone's edge is divided into equal steps, and each step holds one mark. A stroke goes to the
// right of the edge, to its left, or slantwise across it, or is only a notch in it.
pub type Mark = blank | right | left | across | notch

pub table Letter | text: Str | mark: Mark | strokes: Int | irish_name: Str {
  b              | "B"       | :right     | 1            | "beith"
  l              | "L"       | :right     | 2            | "luis"
  f              | "F"       | :right     | 3            | "fearn"
  s              | "S"       | :right     | 4            | "sail"
  n              | "N"       | :right     | 5            | "nion"
  h              | "H"       | :left      | 1            | "uath"
  d              | "D"       | :left      | 2            | "dair"
  t              | "T"       | :left      | 3            | "tinne"
  c              | "C"       | :left      | 4            | "coll"
  q              | "Q"       | :left      | 5            | "ceirt"
  m              | "M"       | :across    | 1            | "muin"
  g              | "G"       | :across    | 2            | "gort"
  ng             | "NG"      | :across    | 3            | "ngéadal"
  z              | "Z"       | :across    | 4            | "straif"
  r              | "R"       | :across    | 5            | "ruis"
  a              | "A"       | :notch     | 1            | "ailm"
  o              | "O"       | :notch     | 2            | "onn"
  u              | "U"       | :notch     | 3            | "úr"
  e              | "E"       | :notch     | 4            | "eadhadh"
  i              | "I"       | :notch     | 5            | "iodhadh"
}

// No two letters are carved alike.
claim every one: Letter {
  every other: Letter {
    one == other or one.mark != other.mark or one.strokes != other.strokes
  }
}

// A run of like strokes, which covers the steps `start..end` counted from the bottom.
pub data Group { mark: Mark, start: Size, end: Size } where start < end and mark != :blank

pub fn Group.strokes(self) -> Int { @end - @start }

// Returns none for a group that's unreadable.
pub fn Group.letter(self) -> Letter? {
  claim (result is none) == (@end - @start > 5)
  claim if result is some(letter) { letter.mark == @mark and letter.strokes == @end - @start }

  Letter.all.first_where(letter => letter.mark == @mark and letter.strokes == @strokes())
}

pub fn Letter.is_among(self, groups: [Group]) -> Bool {
  claim result
    == any group in groups { group.mark == @mark and group.end - group.start == @strokes }

  groups.any(group => group.letter() == self)
}

// Whether the group is all of a run: it has only its own strokes, and stops where they do.
pub spec fn is_whole_run(marks: [Mark], group: Group) -> Bool {
  group.end <= marks.size
    and (every at in group.start..group.end { marks[at] == group.mark })
    and (group.start == 0 or marks[group.start - 1] != group.mark)
    and (group.end == marks.size or marks[group.end] != group.mark)
}

// Whether each group is a whole run, they go from the bottom up, and every stroke is in one.
pub spec fn are_the_runs(marks: [Mark], groups: [Group]) -> Bool {
  (every group in groups { is_whole_run(marks, group) })
    and (every i in 1..groups.size { groups[i - 1].end <= groups[i].start })
    and (every at in 0..marks.size {
      marks[at] == :blank or (any group in groups { group.start <= at < group.end })
    })
}

pub spec fn spelling(groups: [Group]) -> [u8] {
  groups.flat_map(group => run_text(group.mark, group.end - group.start))
}

// Finds the groups, from the bottom up. Only a blank or another kind of stroke ends one.
pub fn find_groups(marks: [Mark]) -> List<Group> {
  claim are_the_runs(marks, result)
  claim spelling(result) == inscription(marks)

  var groups = List<Group>(), start = 0
  for at, mark in marks {
    // The groups account for all that's below `start`, and the run that begins there reaches `at`.
    invariant 0 <= start <= at and (at < marks.size or start == at)
    invariant start == 0 or start == marks.size or marks[start - 1] != marks[start]
    invariant at == marks.size or (every step in start..at { marks[step] == marks[at] })
    invariant every group in groups { is_whole_run(marks, group) and group.end <= start }
    invariant every step in 0..start {
      marks[step] == :blank or (any group in groups { group.start <= step < group.end })
    }

    invariant spelling(groups) == inscription(marks[..start])

    if marks.get(at + 1) == mark { continue }
    proof a_run_adds_its_text(marks[..at + 1], start, mark)
    if mark != :blank { groups.push(Group { mark, start, end: at + 1 }) }
    start = at + 1
  }

  groups
}

// Spells the groups out, with a question mark for each one that's unreadable.
pub fn spell(groups: [Group]) -> Text {
  claim result == spelling(groups)

  groups.map(group => group.text()).join("")
}

pub fn Group.text(self) -> Text {
  claim result == run_text(@mark, @end - @start)
  claim (result == "?") == (@end - @start > 5)

  @letter()?.text else "?"
}

// Reads marks that are written in source code, from the bottom up, such as ">>.ooo./".
pub fn parse_marks(notation: Str) -> List<Mark> {
  notation.bytes.map(symbol => match symbol {
    '>' => Mark.right
    '<' => Mark.left
    '/' => Mark.across
    'o' => Mark.notch
    '.' => Mark.blank
    else => panic("that symbol isn't a mark")
  })
}
