// Which practice stones have been restored. The quarry's are in quarry_progress.stet.
import json { Json }
import ./next_stone { first_broken_after, first_broken_in, passes_no_broken_stone }
import ./puzzle { Puzzle }
import ./restoration { Restoration }

// This is saved in the browser. It has words and not the stones' numbers, which may change.
// A word gets in only by `note_restored`, or by being read back from the browser.
pub type PracticeProgress { words: List<Text> = [] }
pub PracticeProgress is Json

pub fn PracticeProgress.new() -> PracticeProgress {
  claim result.words.is_empty()

  PracticeProgress {}
}

pub fn PracticeProgress.note_restored(edit self, restoration: Restoration) {
  // It gains that word and no other, and forgets none.
  claim every word: Text {
    @words.has(word) == ((old @words).has(word) or word == restoration.word)
  }

  if not @words.has(restoration.word) { @words.push(restoration.word) }
}

pub fn PracticeProgress.count_found(self, puzzle: Puzzle) -> Int {
  puzzle.answers.count(answer => @words.has(answer))
}

pub fn PracticeProgress.has_restored(self, puzzle: Puzzle) -> Bool {
  claim result == any answer in puzzle.answers { @words.has(answer) }

  @count_found(puzzle) > 0
}

// The number of the lowest stone that's still broken. Stones are numbered from 1.
pub fn PracticeProgress.first_broken(self, stones: [Puzzle]) -> Int? {
  claim (result is none) == (every stone in stones { @has_restored(stone) })
  claim if result is some(first) {
    1 <= first <= stones.size and not @has_restored(stones[first - 1])
  }

  claim if result is some(first) {
    every it in 1..first { @has_restored(stones[it - 1]) }
  }

  first_broken_in(@restored_among(stones))
}

// The number of the first stone after this one that's still broken, going round to the start if
// need be.
pub fn PracticeProgress.next_broken(self, stones: [Puzzle], after: Int) -> Int? {
  claim (result is none) == (every stone in stones { @has_restored(stone) })
  claim if result is some(next) {
    1 <= next <= stones.size and not @has_restored(stones[next - 1])
  }

  claim if result is some(next) { passes_no_broken_stone(@restored_among(stones), after, next) }

  first_broken_after(@restored_among(stones), after)
}

fn PracticeProgress.restored_among(self, stones: [Puzzle]) -> List<Bool> {
  claim result.size == stones.size
  claim every at, stone in stones { result[at] == @has_restored(stone) }

  stones.map(stone => @has_restored(stone))
}
