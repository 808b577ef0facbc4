// Searches for a way to finish a stack, or for all the ways to build one.
import ./board { Piece, fragments_of }
import ./fragment { fits }
import ./ogham { find_groups, spell }
import ./stack { count_misfits, judge, marks_of }

// Finds an accepted stack that has `start` at its bottom, and any of the `loose` pieces on top.
pub fn finish(start: [Piece], loose: [Piece], answers: [Text]) -> List<Piece>? {
  claim if result is some(found) { judge(fragments_of(found), answers) == :accepted }
  claim if result is some(found) { found.size >= start.size and found[..start.size] == start }

  if judge(fragments_of(start), answers) == :accepted { return start }
  if not could_lead_to_an_answer(start, answers) { return none }

  for at, piece in loose {
    others = loose[..at] + loose[at + 1..]
    for next in [piece, piece.turned()] {
      if finish(start + [next], others, answers) is some(found) { return found }
    }
  }

  none
}

fn could_lead_to_an_answer(start: [Piece], answers: [Text]) -> Bool {
  fragments = fragments_of(start)
  marks = marks_of(fragments)

  // A group that reaches the top may yet grow into another letter.
  settled = spell(find_groups(marks).filter(group => group.end < marks.size))
  count_misfits(fragments) == 0 and answers.any(answer => answer.starts_with(settled))
}

// Lists the stacks that can be built on `start` with every join fitting. One that isn't promising
// is left out, along with all that could be built on it.
pub fn fitting_stacks(
  start: [Piece],
  loose: [Piece],
  is_promising: fn([Piece]) -> Bool,
) -> List<List<Piece>> {
  var found = List<List<Piece>>()
  for at, piece in loose {
    for next in [piece, piece.turned()] {
      if start.last() is some(top) and not fits(top.fragment, next.fragment) { continue }
      stack = start + [next]
      if not is_promising(stack) { continue }
      found.push(stack)
      found.append(fitting_stacks(stack, loose[..at] + loose[at + 1..], is_promising))
    }
  }

  found
}

pub fn accepted_stacks(pieces: [Piece], answers: [Text]) -> List<List<Piece>> {
  fitting_stacks([], pieces, stack => could_lead_to_an_answer(stack, answers))
    .filter(stack => judge(fragments_of(stack), answers) == :accepted)
}
