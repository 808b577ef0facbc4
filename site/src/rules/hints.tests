import ./board { fragments_of }
import ./practice { stones }
import ./stack { judge }

fn follow(hint: Hint, edit board: Board) {
  match hint {
    :turn(number) => board.turn(number)
    :take_off(number) => board.move(number, :in_tray(0))
    :turn_stone => board.turn_stack()
    :place(placing) => {
      if placing.needs_turning { board.turn(placing.number) }
      below = board.stack.find_where(piece => piece.number == placing.on)
      board.move(placing.number, :in_stack(below.map(at => at + 1) else 0))
    }
  }
}

test "following the hints restores any stone from any muddle, in a hint for each fragment" (
  choice: u8,
  muddle: List<(u8, Bool)>,
) {
  puzzle = stones[choice % 12]
  var board = Board(puzzle.fragments)
  for (pick, is_turned) in muddle {
    number = pick % 7 + 1
    board.move(number, :in_stack(pick / 7 % 7))
    if is_turned { board.turn(number) }
  }

  for _ in 0..puzzle.fragments.size {
    follow(next_hint(board, puzzle.answers) else break, edit board)
  }

  expect judge(fragments_of(board.stack), puzzle.answers) == :accepted
  expect next_hint(board, puzzle.answers) is none
}
