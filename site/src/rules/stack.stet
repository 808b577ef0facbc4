// What a stack of fragments says, and whether it's accepted. A stack is listed from the bottom up.
import ./fragment { Fragment, fits }
import ./inscription { inscription }
import ./ogham { Group, Mark, are_the_runs, find_groups, spell, spelling }

// A join leaves no trace here, which is how strokes on either side of it come to be one letter.
pub spec fn assembled(stack: [Fragment]) -> [Mark] { stack.flat_map(fragment => fragment.marks) }

pub fn marks_of(stack: [Fragment]) -> List<Mark> {
  claim result == assembled(stack)

  // Each fragment's marks come in their own order, right above those of the fragments under it.
  claim result.size == steps_in(stack)
  claim every i, fragment in stack {
    every at, mark in fragment.marks { result.get(steps_in(stack[..i]) + at) == mark }
  }

  stack.flat_map(fragment => fragment.marks)
}

spec fn steps_in(stack: [Fragment]) -> Int { stack.sum(fragment => fragment.marks.size) }

pub fn groups_of(stack: [Fragment]) -> List<Group> {
  // Wherever the joins fall, no run of like strokes is read as two groups.
  claim are_the_runs(assembled(stack), result)
  claim spelling(result) == inscription(assembled(stack))

  find_groups(marks_of(stack))
}

pub fn reading_of(stack: [Fragment]) -> Text {
  claim result == inscription(assembled(stack))

  spell(groups_of(stack))
}

pub fn count_misfits(stack: [Fragment]) -> Int {
  claim result == range_list(1, stack.size).count(at => not fits(stack[at - 1], stack[at]))
  claim (result == 0) == breaks_fit(stack)

  var misfits = 0
  for at in 1..stack.size {
    if not fits(stack[at - 1], stack[at]) { misfits += 1 }
  }

  misfits
}

pub spec fn breaks_fit(stack: [Fragment]) -> Bool {
  every at in 1..stack.size { fits(stack[at - 1], stack[at]) }
}

// Whether there are more than five like strokes in a row, anywhere.
pub spec fn has_six_in_a_row(marks: [Mark]) -> Bool {
  any start in 0..marks.size - 5 {
    marks[start] != :blank and (every at in start..start + 6 { marks[at] == marks[start] })
  }
}

// Whether the stack's breaks fit, and it can be read as one of the answers.
pub spec fn is_right(stack: [Fragment], answers: [Text]) -> Bool {
  marks = assembled(stack)
  breaks_fit(stack)
    and not has_six_in_a_row(marks)
    and (any answer in answers { answer == inscription(marks) })
}

// If several things are wrong with a stack, its verdict is the first of them in this order.
pub type Verdict = misfit | unreadable | no_answer | accepted

// Nothing else counts: not which fragments were used, nor how the stone was first broken.
pub fn judge(stack: [Fragment], answers: [Text]) -> Verdict {
  claim (result == :accepted) == is_right(stack, answers)
  claim (result == :misfit) == not breaks_fit(stack)
  claim (result == :unreadable) == (breaks_fit(stack) and has_six_in_a_row(assembled(stack)))

  if count_misfits(stack) > 0 { return :misfit }
  if not is_readable(marks_of(stack)) { return :unreadable }
  if answers.has(reading_of(stack)) { :accepted } else { :no_answer }
}

fn is_readable(marks: [Mark]) -> Bool {
  claim result == not has_six_in_a_row(marks)

  find_groups(marks).all(group => group.letter() is not none)
}
