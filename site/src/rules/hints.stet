// Suggests the next step toward an answer, keeping as much of the player's stack as it can.
import ./board { Board, Piece }
import ./solver { finish }

// `on` is the number of the piece to put it on, or none for the ground.
pub data Placing { number: Int, on: Int?, needs_turning: Bool }

pub type Hint = place(Placing) | turn(Int) | take_off(Int) | turn_stone

// The number of the piece that the hint is about.
pub fn Hint.subject(self) -> Int? {
  match self {
    :place(placing) => placing.number
    :turn(number) | :take_off(number) => number
    :turn_stone => none
  }
}

// Returns none if the stone is already restored, or can't be.
pub fn next_hint(board: Board, answers: [Text]) -> Hint? {
  if is_upside_down(board, answers) { return :turn_stone }

  pieces = board.stack + board.tray
  for kept in reverse 0..=board.stack.size {
    loose = pieces[kept..]
    solution = finish(board.stack[..kept], loose, answers) else continue

    // If what's kept is an answer by itself, all that's wrong is whatever stands on it.
    next = solution.get(kept) else return :take_off(try board.stack[kept..].last()?.number)
    if board.stack.get(kept)?.number == next.number { return :turn(next.number) }
    on = board.stack[..kept].last()?.number
    return :place(Placing { number: next.number, on, needs_turning: not loose.has(next) })
  }

  none
}

fn is_upside_down(take board: Board, answers: [Text]) -> Bool {
  if board.stack.size < 2 or finish(board.stack, board.tray, answers) is not none { return false }
  board.turn_stack()
  finish(board.stack, board.tray, answers) is not none
}
