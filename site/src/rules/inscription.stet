// What a line of marks says, written straight from the brief. The claims compare the page's reader
// with this, so it mustn't share that reader's table or its code.
import ./ogham { Mark }

// From the bottom up, each longest run of like marks says one thing.
pub spec fn inscription(marks: [Mark]) -> [u8] {
  decreases marks.size

  top = marks.last() else return []
  count = count_at_top(marks, top)
  inscription(marks[..marks.size - count]) + run_text(top, count)
}

// How many of `mark` there are in a row, going down from the top.
spec fn count_at_top(marks: [Mark], mark: Mark) -> Int {
  claim 0 <= result <= marks.size and (result > 0) == (marks.last() == mark)

  if marks.last() == mark { 1 + count_at_top(marks[..marks.size - 1], mark) } else { 0 }
}

pub spec fn run_text(mark: Mark, count: Int) -> [u8] {
  family = match mark {
    :blank => return ""
    :right => ["B", "L", "F", "S", "N"]
    :left => ["H", "D", "T", "C", "Q"]
    :across => ["M", "G", "NG", "Z", "R"]
    :notch => ["A", "O", "U", "E", "I"]
  }

  if 1 <= count <= 5 { family[count - 1] } else { "?" }
}

// A run that's added on top of something else adds its own text, and changes nothing below.
pub proof fn a_run_adds_its_text(marks: [Mark], start: Int, mark: Mark) {
  require 0 <= start < marks.size and (start == 0 or marks[start - 1] != mark)
  require every at in start..marks.size { marks[at] == mark }
  claim inscription(marks) == inscription(marks[..start]) + run_text(mark, marks.size - start)

  counts_the_run(marks, start, mark)
}

proof fn counts_the_run(marks: [Mark], start: Int, mark: Mark) {
  require 0 <= start <= marks.size and (start == 0 or marks[start - 1] != mark)
  require every at in start..marks.size { marks[at] == mark }
  claim count_at_top(marks, mark) == marks.size - start

  if start < marks.size { counts_the_run(marks[..marks.size - 1], start, mark) }
}
