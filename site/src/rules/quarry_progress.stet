// Which quarry stones have been restored or hinted at. The practice stones are in
// practice_progress.stet.
import json { Json }
import ./grades { Address, Grade, StoneNumber, stones_in_grade }
import ./next_stone { first_broken_after, first_broken_in, passes_no_broken_stone }

// The first two are still broken. The others are restored, and stay as they are for good.
pub type Standing = fresh | hinted | aided | unaided
pub Standing is Json

pub fn Standing.is_restored(self) -> Bool {
  claim result == (self == :aided or self == :unaided)

  self is :aided | :unaided
}

// This is saved in the browser. It goes by address and not by word, since words come round again.
pub type QuarryProgress { standings: Map<Address, Standing> = Map() }
pub QuarryProgress is Json

pub fn QuarryProgress.new() -> QuarryProgress {
  claim every stone: Address { result.standing(stone) == :fresh }

  QuarryProgress {}
}

pub fn QuarryProgress.standing(self, stone: Address) -> Standing {
  @standings.get(stone) else :fresh
}

pub fn QuarryProgress.note_hint(edit self, stone: Address) {
  spec was = old @standing(stone)
  claim @standing(stone) == if was == :fresh { Standing.hinted } else { was }
  claim does_no_harm(old self, self, stone)

  if @standing(stone) == :fresh { @standings[stone] = :hinted }
}

pub fn QuarryProgress.note_restored(edit self, stone: Address) {
  spec was = old @standing(stone)
  claim @standing(stone).is_restored()
  claim (@standing(stone) == :unaided) == (was == :fresh or was == :unaided)
  claim does_no_harm(old self, self, stone)

  match @standing(stone) {
    :fresh => @standings[stone] = :unaided
    :hinted => @standings[stone] = :aided
    :aided | :unaided => {}
  }
}

// Playing a stone marks no other, takes away nothing that was earned, and wipes out no hint.
spec fn does_no_harm(earlier: QuarryProgress, later: QuarryProgress, played: Address) -> Bool {
  (was, now) = (earlier.standing(played), later.standing(played))
  (every stone: Address {
    stone == played or later.standing(stone) == earlier.standing(stone)
  })
    and (not was.is_restored() or now == was)
    and (was != :hinted or now == :hinted or now == :aided)
}

// The standing of each of the grade's stones, from the first.
fn QuarryProgress.standings_in(self, grade: Grade) -> List<Standing> {
  // The claims here give 500 as a bare number on purpose, so that a slip in the constant is caught.
  claim result.size == 500
  claim every number: StoneNumber { result[number - 1] == @standing(Address { grade, number }) }

  List.filled_by(stones_in_grade, at => @standing(Address { grade, number: at + 1 }))
}

pub fn QuarryProgress.count_restored(self, grade: Grade) -> Int {
  @standings_in(grade).count(standing => standing.is_restored())
}

pub fn QuarryProgress.count_unaided(self, grade: Grade) -> Int {
  @standings_in(grade).count(standing => standing == :unaided)
}

// The lowest of the grade's stones that's still broken.
pub fn QuarryProgress.first_broken(self, grade: Grade) -> Address? {
  claim (result is none)
    == (every number: StoneNumber { @standing(Address { grade, number }).is_restored() })
  claim if result is some(first) { first.grade == grade and not @standing(first).is_restored() }
  claim if result is some(first) {
    every number in 1..first.number { @standing(Address { grade, number }).is_restored() }
  }

  Address { grade, number: try first_broken_in(@restored_in(grade)) }
}

// The first of the grade's stones after this one that's still broken, going round to the start if
// need be.
pub fn QuarryProgress.next_broken(self, grade: Grade, after: Int) -> Address? {
  claim (result is none)
    == (every number: StoneNumber { @standing(Address { grade, number }).is_restored() })
  claim if result is some(next) { next.grade == grade and not @standing(next).is_restored() }
  claim if result is some(next) {
    passes_no_broken_stone(@restored_in(grade), after, next.number)
  }

  Address { grade, number: try first_broken_after(@restored_in(grade), after) }
}

fn QuarryProgress.restored_in(self, grade: Grade) -> List<Bool> {
  claim result.size == 500
  claim every number: StoneNumber {
    result[number - 1] == @standing(Address { grade, number }).is_restored()
  }

  @standings_in(grade).map(standing => standing.is_restored())
}
