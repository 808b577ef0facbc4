// Which stone to play next, in any row of stones. They're numbered from 1, and `restored` says of
// each in turn whether it has been restored.

// Returns the lowest stone that's still broken.
pub fn first_broken_in(restored: [Bool]) -> Int? {
  claim (result is none) == (every is_restored in restored { is_restored })
  claim if result is some(first) { 1 <= first <= restored.size and not restored[first - 1] }
  claim if result is some(first) {
    every it in 1..first { restored[it - 1] }
  }

  (try restored.find(false)) + 1
}

// Returns the first stone after this one that's still broken, going round to the start if need be.
pub fn first_broken_after(restored: [Bool], after: Int) -> Int? {
  claim (result is none) == (every is_restored in restored { is_restored })
  claim if result is some(next) { 1 <= next <= restored.size and not restored[next - 1] }
  claim if result is some(next) { passes_no_broken_stone(restored, after, next) }

  broken = List.filled_by(restored.size, at => at + 1).filter(it => not restored[it - 1])
  prove every it in 1..=restored.size { restored[it - 1] or broken.has(it) }
  broken.first_where(it => it > after) else broken.first()
}

// Whether every stone on the way from `after` to `next` has been restored.
pub spec fn passes_no_broken_stone(restored: [Bool], after: Int, next: Int) -> Bool {
  every it in 1..=restored.size {
    is_passed = if next > after { after < it < next } else { it > after or it < next }
    not is_passed or restored[it - 1]
  }
}
