// What the player has achieved so far.
import json { Json }
import ./fragment { Fragment }
import ./puzzle { Puzzle }
import ./stack { judge, reading_of }

// An accepted stack and its word. Progress is kept for good, so it takes nothing less.
pub type Restoration { stack: List<Fragment>, answers: List<Text>, word: Text }
  claim judge(@stack, @answers) == :accepted and @word == reading_of(@stack)

pub fn Restoration.of(stack: [Fragment], answers: [Text]) -> Restoration? {
  claim (result is not none) == (judge(stack, answers) == :accepted)
  claim if result is some(made) { made.stack == stack and made.answers == answers }

  if judge(stack, answers) != :accepted { return none }
  Restoration { stack, answers, word: reading_of(stack) }
}

// This is saved in the browser. It has words and not the stones' numbers, which may change.
// A word gets in only by `add`, or by being read back from the browser.
pub type Progress { words: List<Text> = [] }
pub Progress is Json

pub fn Progress.new() -> Progress {
  claim result.words.is_empty()

  Progress {}
}

pub fn Progress.add(edit self, restoration: Restoration) {
  // It gains that word and no other, and forgets none.
  claim every word: Text {
    @words.has(word) == ((old @words).has(word) or word == restoration.word)
  }

  if not @words.has(restoration.word) { @words.push(restoration.word) }
}

pub fn Progress.count_found(self, puzzle: Puzzle) -> Int {
  puzzle.answers.count(answer => @words.has(answer))
}

pub fn Progress.has_restored(self, puzzle: Puzzle) -> Bool {
  claim result == any answer in puzzle.answers { @words.has(answer) }

  @count_found(puzzle) > 0
}

// The number of the first stone after `number` that's still broken, going round to the start if
// need be. Stones are numbered from 1.
pub fn Progress.next_broken(self, stones: [Puzzle], number: Int) -> Int? {
  claim (result is none) == (every stone in stones { @has_restored(stone) })
  claim if result is some(next) {
    1 <= next <= stones.size and not @has_restored(stones[next - 1])
  }

  // It passes over no broken stone on the way.
  claim if result is some(next) {
    every it in 1..=stones.size {
      is_passed = if next > number { number < it < next } else { it > number or it < next }
      not is_passed or @has_restored(stones[it - 1])
    }
  }

  first_broken_after(stones.map(stone => @has_restored(stone)), number)
}

// The same for any row of stones, given whether each is restored.
pub fn first_broken_after(restored: [Bool], number: Int) -> Int? {
  claim (result is none) == (every is_restored in restored { is_restored })
  claim if result is some(next) { 1 <= next <= restored.size and not restored[next - 1] }
  claim if result is some(next) {
    every it in 1..=restored.size {
      is_passed = if next > number { number < it < next } else { it > number or it < next }
      not is_passed or restored[it - 1]
    }
  }

  broken = List.filled_by(restored.size, at => at + 1).filter(it => not restored[it - 1])
  prove every it in 1..=restored.size { restored[it - 1] or broken.has(it) }
  broken.first_where(it => it > number) else broken.first()
}
