// Where each fragment is, and the moves that a player can make.
import ./fragment { Fragment }

// A fragment with its catalogue number, which it keeps wherever it goes.
pub data Piece { key number: Int, fragment: Fragment }

pub fn Piece.turned(self) -> Piece { Piece { number: @number, fragment: @fragment.turned() } }

pub fn fragments_of(pieces: [Piece]) -> List<Fragment> { pieces.map(piece => piece.fragment) }

// A position counts the other pieces that come first, which in the stack are those below.
pub type Place = in_stack(Size) | in_tray(Size)

// Other files can't write these lists, so a board changes only by the moves below.
pub type Board { pub readonly stack: List<Piece>, pub readonly tray: List<Piece> }

// Lays the fragments out in the tray, numbered from 1.
pub fn Board.new(fragments: [Fragment]) -> Board {
  tray = List.filled_by(fragments.size, at => Piece { number: at + 1, fragment: fragments[at] })
  Board { stack: [], tray }
}

// A position that's past the end means the end.
pub fn Board.move(edit self, number: Int, to: Place) {
  // No piece is lost, repeated or altered.
  claim is_permutation(@stack + @tray, old @stack + old @tray)

  piece = @pick_up(number) else return
  match to {
    :in_stack(at) => @stack.insert(min(at, @stack.size), piece)
    :in_tray(at) => @tray.insert(min(at, @tray.size), piece)
  }
}

fn Board.pick_up(edit self, number: Int) -> Piece? {
  if @stack.find_where(piece => piece.number == number) is some(at) { return @stack.remove(at) }
  @tray.remove(try @tray.find_where(piece => piece.number == number))
}

pub fn Board.turn(edit self, number: Int) {
  // That piece is turned where it lies, and the others are left alone.
  claim @stack == (old @stack).map(it => if it.number == number { it.turned() } else { it })
  claim @tray == (old @tray).map(it => if it.number == number { it.turned() } else { it })

  for edit piece in @stack {
    if piece.number == number { piece = piece.turned() }
  }

  for edit piece in @tray {
    if piece.number == number { piece = piece.turned() }
  }
}

// Stands the whole stack on its head.
pub fn Board.turn_stack(edit self) {
  claim @stack.size == (old @stack).size and @tray == old @tray
  claim every at in 0..@stack.size { @stack[at] == (old @stack)[@stack.size - 1 - at].turned() }

  @stack = @stack.reversed().map(piece => piece.turned())
}
