// What the player has achieved so far.
import json { Json }
import ./puzzle { Puzzle }

// This is saved in the browser. It has words and not the stones' numbers, which may change.
pub data Progress { words: List<Text> = [] }
Progress is Json

pub fn Progress.add(edit self, word: Str) {
  if not @words.has(word) { @words.push(word) }
}

pub fn Progress.count_found(self, puzzle: Puzzle) -> Int {
  puzzle.answers.count(answer => @words.has(answer))
}

pub fn Progress.has_restored(self, puzzle: Puzzle) -> Bool { @count_found(puzzle) > 0 }

// The number of the first stone after `number` that's still broken, going round to the start if
// need be. Stones are numbered from 1.
pub fn Progress.next_broken(self, stones: [Puzzle], number: Int) -> Int? {
  broken = List.filled_by(stones.size, at => at + 1).filter(it => not @has_restored(stones[it - 1]))
  broken.first_where(it => it > number) else broken.first()
}
