// The stones, links and moves that several tests use. Moves are as `player.raise` takes them.
import ../rules/board { Board }
import ../rules/gift { Gift }
import ../rules/grades { Address }
import ../rules/puzzle { Puzzle }
import ../rules/quarry { puzzle_at }
import ../rules/solver

pub data Solution { moves: List<Int>, reading: Text }

// These were worked out by hand from practice.stet.
pub const solutions: List<Solution> = [
  Solution { moves: [2, 1, 3], reading: "S U N" },
  Solution { moves: [-3, 2, -1], reading: "B O A T" },
  Solution { moves: [-2, 4, 1, 3], reading: "R A I N" },
  Solution { moves: [-4, -1, 3, 2], reading: "S E A L" },
  Solution { moves: [-3, -1, -4, -2], reading: "D E E R" },
  Solution { moves: [3, 5, -1, -4], reading: "S O NG" },
  Solution { moves: [-2, -4, -6, 1, 5], reading: "A L D E R" },
  Solution { moves: [-5, -2, 4, -1, -3], reading: "H E R O N" },
  Solution { moves: [-3, -5, 1, 4], reading: "B O A R" },
  Solution { moves: [-5, 3, 6, -1, -4], reading: "H A Z E L" },
  Solution { moves: [-6, -4, -1, 7, 3], reading: "S A L M O N" },
  Solution { moves: [-6, -2, 5, -7, 1, 3, -4], reading: "M E M O R I A L" },
]

// The moves that restore the practice stone with this number.
pub fn moves_for_stone(number: Int) -> List<Int> { solutions[number - 1].moves }

// The moves that restore a stone whose fragments lie as they arrived.
pub fn moves_for(puzzle: Puzzle) -> List<Int> {
  tray = Board(puzzle.fragments).tray
  solution = solver.finish([], tray, puzzle.answers) else panic("it can't be restored")
  solution.map(piece => if tray.has(piece) { piece.number } else { -piece.number })
}

pub fn quarry_stone(code: Str) -> Puzzle {
  puzzle_at(Address.from_code(code) else panic("there's no {code}"))
}

// The practice progress that a browser has saved, once these solutions have been found.
pub fn saved_progress(found: [Solution]) -> Text {
  words = found.map(solution => `"` + solution.reading.replace(" ", "") + `"`)
  `{"words":[` + words.join(",") + "]}"
}

// The tallest words that are carved spaced and close. Every letter has five strokes.
pub const tallest_spaced_word = "nqrinqri"
pub const tallest_close_word = "iiiiiiiiii"

// These gave the widest reading in a search of some 60,000 stacks of ten-letter stones.
pub const widest_word = "ngzqngngcngngngng"
pub const widest_moves: List<Int> = [7, 1, -6, 2, 5, 4, -3]

// No clue takes more room than this.
pub const widest_clue = "W".repeat(100)

// A query is what follows "/?" in an address.
pub fn gift_query(word: Str, clue: Str = "A clue") -> Text { "gift={Gift(word, clue).code()}" }

// The link to CAT, whose clue is "It purrs.", and the same with its end lost.
pub const cat_query = "gift=Q0FUOkl0IHB1cnJzLgo"
pub const cut_short_query = "gift=Q0FUOkl0"
