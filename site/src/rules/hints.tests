import random
import ./board { fragments_of }
import ./gift { Gift }
import ./grades { Address, Grade }
import ./practice { stones }
import ./puzzle { Puzzle }
import ./quarry { puzzle_at }
import ./stack { judge }

fn follow(hint: Hint, edit board: Board) {
  match hint {
    :turn(number) => board.turn(number)
    :take_off(number) => board.move(number, :in_tray(0))
    :turn_stone => board.turn_stack()
    :place(placing) => {
      if placing.needs_turning { board.turn(placing.number) }
      below = board.stack.find_where(piece => piece.number == placing.on)
      board.move(placing.number, :in_stack(below.map(at => at + 1) else 0))
    }
  }
}

// Each step of the muddle puts a piece somewhere in the stack, and may turn it.
fn expect_hints_to_restore(puzzle: Puzzle, muddle: [(u8, Bool)]) {
  var board = Board(puzzle.fragments)
  for (pick, is_turned) in muddle {
    number = pick % 7 + 1
    board.move(number, :in_stack(pick / 7 % 7))
    if is_turned { board.turn(number) }
  }

  for _ in 0..puzzle.fragments.size {
    follow(next_hint(board, puzzle.answers) else break, edit board)
  }

  expect judge(fragments_of(board.stack), puzzle.answers) == :accepted
  expect next_hint(board, puzzle.answers) is none
}

test "the hints restore any practice stone from any muddle, in a hint for each fragment" (
  choice: u8,
  muddle: List<(u8, Bool)>,
) {
  expect_hints_to_restore(stones[choice % 12], muddle)
}

test "the hints restore any carved stone from any muddle" (gift: Gift, muddle: List<(u8, Bool)>) {
  expect_hints_to_restore(gift.puzzle(), muddle)
}

// These words' fragments look alike, or are the same upside down, so they can be raised in many
// ways.
test "the hints restore the most repetitive carved stones" {
  word = each(
    "aa",
    "mmm",
    "bhbh",
    "aaaaaaaa",
    "iiiiiiii",
    "rrrrrrrr",
    "nqnqnqnq",
    "singinging",
    "bhbhbhbhb",
    "iiiiiiiiii",
    "iririririr",
    "nqnqnqnqnq",
    "tftftftftf",
  )
  var rng = random.new(1)
  for round in 0..40 {
    muddle = List.filled_by(rng.below(20), _ => (u8(rng.below(49)), rng.below(2) == 0))
    expect_hints_to_restore(Gift(word, "Clue {round}").puzzle(), muddle)
  }
}

test "the hints restore any quarry stone from any muddle" (
  address: Address,
  muddle: List<(u8, Bool)>,
) {
  expect_hints_to_restore(puzzle_at(address), muddle)
}

test "the hints restore each of the 1,500 quarry stones, with all its fragments stacked" {
  set_time_limit(120s)
  var rng = random.new(1)
  for grade in Grade.all {
    for number in 1..=500 {
      muddle = List.filled_by(7, at => (u8(at + 7 * rng.below(7)), rng.below(2) == 0))
      expect_hints_to_restore(puzzle_at(Address { grade, number }), muddle)
    }
  }
}

test "there's no hint for a stone that can't be restored" {
  expect next_hint(Board(stones[0].fragments), ["MOON"]) is none
}
