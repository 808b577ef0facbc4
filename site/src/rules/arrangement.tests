import ./practice { stones }

type Change = to_stack(u8) | to_tray(u8) | turn | turn_stack

test "any board comes back from its saved text" (choice: u8, changes: List<(u8, Change)>) {
  fragments = stones[choice % 12].fragments
  var board = Board(fragments)
  for (pick, change) in changes {
    number = pick % 7 + 1
    match change {
      :to_stack(at) => board.move(number, :in_stack(at % 7))
      :to_tray(at) => board.move(number, :in_tray(at % 7))
      :turn => board.turn(number)
      :turn_stack => board.turn_stack()
    }
  }

  saved = json.encode(Arrangement.of(board, fragments))
  expect json.decode<Arrangement>(saved).board(fragments) == board
}

test "with nothing saved, the fragments lie as they were found" {
  expect Arrangement().board(stones[0].fragments) == Board(stones[0].fragments)
}

test "a saved number that's repeated, missing or no fragment's loses nothing" {
  stack = [2, 0, 2, 9].map(number => Spot { number, is_turned: false })
  board = Arrangement { stack }.board(stones[0].fragments)
  expect board.stack.map(piece => piece.number) == [2]
  expect board.tray.map(piece => piece.number) == [1, 3]
}
