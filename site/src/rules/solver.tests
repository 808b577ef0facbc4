import ./board { Board }
import ./practice { stones }

// A negative number is a fragment that has been turned over.
fn numbers(stacks: [List<Piece>], tray: [Piece]) -> List<List<Int>> {
  stacks.map(stack => stack.map(piece => if tray.has(piece) {
    piece.number
  } else {
    -piece.number
  }))
}

test "every fitting stack is listed, either way up, unless it isn't promising" {
  tray = Board(stones[0].fragments).tray
  expect numbers(fitting_stacks([], tray, stack => stack[0].number != 1), tray)
    == [[2], [2, 1], [2, 1, 3], [-2], [3], [-3], [-3, -1], [-3, -1, -2]]
}

test "every accepted stack is listed" {
  tray = Board(stones[8].fragments).tray
  expect numbers(accepted_stacks(tray, ["BOAR", "BEAR"]), tray)
    == [[-3, -2, -5, 1, 4], [-3, -5, 1, 4]]
}
