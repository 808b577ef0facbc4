// Where each fragment is, and the moves that a player can make.
import ./fragment { Fragment }

// A fragment with its catalogue number, which it keeps wherever it goes.
pub data Piece { key number: Int, fragment: Fragment }

pub fn Piece.turned(self) -> Piece {
  claim result.number == @number and result.fragment == @fragment.turned()

  Piece { number: @number, fragment: @fragment.turned() }
}

pub fn fragments_of(pieces: [Piece]) -> List<Fragment> {
  claim result.size == pieces.size
  claim every at, piece in pieces { result[at] == piece.fragment }

  pieces.map(piece => piece.fragment)
}

// A position counts the other pieces that come first, which in the stack are those below.
pub type Place = in_stack(Size) | in_tray(Size)

// Other files can't write these lists, so a board changes only by the moves below.
pub type Board { pub readonly stack: List<Piece>, pub readonly tray: List<Piece> }
  // A number names just one piece.
  claim every number: Int { (@stack + @tray).count(piece => piece.number == number) <= 1 }

// Lays the fragments out in the tray, numbered from 1.
pub fn Board.new(fragments: [Fragment]) -> Board {
  claim result.stack.is_empty() and result.tray.size == fragments.size
  claim every at, fragment in fragments { result.tray[at] == Piece { number: at + 1, fragment } }

  tray = List.filled_by(fragments.size, at => Piece { number: at + 1, fragment: fragments[at] })
  Board { stack: [], tray }
}

// A position that's past the end means the end.
pub fn Board.move(edit self, number: Int, to: Place) {
  // No piece is lost, repeated or altered.
  claim is_permutation(@stack + @tray, old @stack + old @tray)

  // The piece lands where it was put, and the others stay in their lists and in their order.
  spec others_in_stack = (old @stack).filter(piece => piece.number != number)
  spec others_in_tray = (old @tray).filter(piece => piece.number != number)
  claim match (old @stack + old @tray).first_where(piece => piece.number == number) {
    none => identical(self, old self)
    some(moved) => match to {
      :in_stack(at) => @stack == inserted(others_in_stack, at, moved) and @tray == others_in_tray
      :in_tray(at) => @tray == inserted(others_in_tray, at, moved) and @stack == others_in_stack
    }
  }

  piece = @pick_up(number) else return
  match to {
    :in_stack(at) => @stack.insert(min(at, @stack.size), piece)
    :in_tray(at) => @tray.insert(min(at, @tray.size), piece)
  }
}

spec fn inserted(others: [Piece], at: Size, piece: Piece) -> [Piece] {
  if at >= others.size { others + [piece] } else { others[..at] + [piece] + others[at..] }
}

fn Board.pick_up(edit self, number: Int) -> Piece? {
  claim result == (old @stack + old @tray).first_where(piece => piece.number == number)
  claim @stack == (old @stack).filter(piece => piece.number != number)
  claim @tray == (old @tray).filter(piece => piece.number != number)

  proof filtering_removes_it(@stack, number)
  proof filtering_removes_it(@tray, number)
  if @stack.find_where(piece => piece.number == number) is some(at) { return @stack.remove(at) }
  @tray.remove(try @tray.find_where(piece => piece.number == number))
}

proof fn filtering_removes_it(pieces: [Piece], number: Int) {
  require pieces.count(piece => piece.number == number) <= 1
  claim pieces.filter(piece => piece.number != number)
    == if pieces.find_where(piece => piece.number == number) is some(at) {
      pieces.without(at)
    } else {
      pieces
    }

  if pieces.size > 0 { filtering_removes_it(pieces[1..], number) }
}

pub fn Board.turn(edit self, number: Int) {
  // That piece is turned where it lies, and the others are left alone.
  claim @stack == (old @stack).map(it => if it.number == number { it.turned() } else { it })
  claim @tray == (old @tray).map(it => if it.number == number { it.turned() } else { it })

  for edit piece in @stack {
    if piece.number == number { piece = piece.turned() }
  }

  for edit piece in @tray {
    if piece.number == number { piece = piece.turned() }
  }
}

// Stands the whole stack on its head.
pub fn Board.turn_stack(edit self) {
  claim @stack.size == (old @stack).size and @tray == old @tray
  claim every at in 0..@stack.size { @stack[at] == (old @stack)[@stack.size - 1 - at].turned() }

  @stack = @stack.reversed().map(piece => piece.turned())
}
