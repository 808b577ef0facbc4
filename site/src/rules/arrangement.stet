// A board in the form in which it's saved.
import json { Json }
import ./board { Board, Piece }
import ./fragment { Fragment }

// `is_turned` compares the piece with how the player first found it.
data Spot { number: Int, is_turned: Bool }
Spot is Json

// This has no strokes or breaks, so nothing that's saved can change what the fragments are.
pub type Arrangement { stack: List<Spot> = [], tray: List<Spot> = [] }
pub Arrangement is Json

// The fragments as the player first finds them.
pub fn Arrangement.new() -> Arrangement { Arrangement {} }

pub fn Arrangement.of(board: Board, fragments: [Fragment]) -> Arrangement {
  Arrangement {
    stack: board.stack.map(piece => spot_of(piece, fragments)),
    tray: board.tray.map(piece => spot_of(piece, fragments)),
  }
}

fn spot_of(piece: Piece, fragments: [Fragment]) -> Spot {
  Spot { number: piece.number, is_turned: piece.fragment != fragments[piece.number - 1] }
}

pub fn Arrangement.board(self, fragments: [Fragment]) -> Board {
  // Whatever was read from the browser, the player has each of the stone's fragments, and no other.
  claim has_just(result, fragments)

  var board = Board(fragments)
  for spot in @stack { board.move(spot.number, :in_stack(fragments.size)) }

  for spot in @tray { board.move(spot.number, :in_tray(fragments.size)) }

  for spot in @stack + @tray {
    if spot.is_turned { board.turn(spot.number) }
  }

  board
}

// No two pieces on a board have the same number, so the count shows that none is missing.
spec fn has_just(board: Board, fragments: [Fragment]) -> Bool {
  board.stack.size + board.tray.size == fragments.size
    and (every piece in board.stack + board.tray { is_from(piece, fragments) })
}

spec fn is_from(piece: Piece, fragments: [Fragment]) -> Bool {
  1 <= piece.number <= fragments.size
    and (piece.fragment == fragments[piece.number - 1]
      or piece.fragment == fragments[piece.number - 1].turned())
}
