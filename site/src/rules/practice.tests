import ./board { Board, fragments_of }
import ./solver
import ./stack { reading_of }

test "every answer to every practice stone can be raised, from one worn end to the other" {
  for puzzle in stones {
    for answer in puzzle.answers {
      found =
        solver.finish([], Board(puzzle.fragments).tray, [answer]) else panic("no way to {answer}")
      stack = fragments_of(found)
      expect reading_of(stack) == answer
      expect stack.first()?.bottom == :worn and stack.last()?.top == :worn
    }
  }
}

// Progress is a list of words, so a shared answer would restore two stones at once.
test "no two stones have the same answer" {
  answers = stones.flat_map(puzzle => puzzle.answers)
  expect Set.of(answers).size == answers.size
}

test "a clue's count of letters is true of all its answers" {
  expect stones.all(puzzle => puzzle.answers.all(answer => answer.size == puzzle.answers[0].size))
}

test "each stone leaves over as many fragments as its advice says" {
  left_over = stones.flat_map(puzzle => puzzle.answers.map(answer => {
    found = solver.finish([], Board(puzzle.fragments).tray, [answer]) else []
    puzzle.fragments.size - found.size
  }))

  expect left_over == [0, 0, 0, 0, 0, 1, 1, 0, 0, 1, 0, 1, 2, 0]
}
