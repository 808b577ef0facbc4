import ./fragment { parse_fragment }
import ./stack { reading_of }

fn new_board() -> Board {
  Board(["worn .> hill", "hill oo saw", "saw <<< hill"].map(parse_fragment))
}

fn numbers(pieces: [Piece]) -> List<Int> { pieces.map(piece => piece.number) }

test "a piece can go on top of the stack, under it, within it and back to the tray" {
  var board = new_board()
  board.move(2, :in_stack(0))
  board.move(3, :in_stack(9))
  board.move(1, :in_stack(0))
  expect numbers(board.stack) == [1, 2, 3] and board.tray.is_empty()
  expect reading_of(fragments_of(board.stack)) == "BOT"

  board.move(1, :in_stack(1))
  expect numbers(board.stack) == [2, 1, 3]

  board.move(1, :in_tray(0))
  board.move(3, :in_tray(0))
  expect numbers(board.stack) == [2] and numbers(board.tray) == [3, 1]
}

test "a piece can be turned in the tray or in the stack" {
  var board = new_board()
  board.turn(3)
  board.move(3, :in_stack(0))
  board.move(1, :in_stack(0))
  expect reading_of(fragments_of(board.stack)) == "S"
  board.turn(1)
  expect reading_of(fragments_of(board.stack)) == "HF"
}

test "a number that no piece has changes nothing" {
  var board = new_board()
  board.move(4, :in_stack(0))
  board.turn(0)
  expect board == new_board()
}
