// What the player has achieved in the quarry.
import json { Json }
import ./grades { Address, Grade, StoneNumber, stones_in_grade }
import ./progress { first_broken_after }

// The first two are still broken. The others are restored, and stay as they are for good.
pub type Standing = fresh | hinted | aided | unaided
pub Standing is Json

pub fn Standing.is_restored(self) -> Bool {
  claim result == (self == :aided or self == :unaided)

  self is :aided | :unaided
}

// This is saved in the browser. It goes by address and not by word, since words come round again.
pub type Ledger { standings: Map<Address, Standing> = Map() }
pub Ledger is Json

pub fn Ledger.new() -> Ledger {
  claim every stone: Address { result.standing(stone) == :fresh }

  Ledger {}
}

pub fn Ledger.standing(self, stone: Address) -> Standing { @standings.get(stone) else :fresh }

pub fn Ledger.note_hint(edit self, stone: Address) {
  spec was = old @standing(stone)
  claim @standing(stone) == if was == :fresh { Standing.hinted } else { was }
  claim does_no_harm(old self, self, stone)

  if @standing(stone) == :fresh { @standings[stone] = :hinted }
}

pub fn Ledger.note_restored(edit self, stone: Address) {
  spec was = old @standing(stone)
  claim @standing(stone).is_restored()
  claim (@standing(stone) == :unaided) == (was == :fresh or was == :unaided)
  claim does_no_harm(old self, self, stone)

  match @standing(stone) {
    :fresh => @standings[stone] = :unaided
    :hinted => @standings[stone] = :aided
    :aided | :unaided => {}
  }
}

// Playing a stone marks no other, takes away nothing that was earned, and wipes out no hint.
spec fn does_no_harm(earlier: Ledger, later: Ledger, played: Address) -> Bool {
  (was, now) = (earlier.standing(played), later.standing(played))
  (every stone: Address {
    stone == played or later.standing(stone) == earlier.standing(stone)
  })
    and (not was.is_restored() or now == was)
    and (was != :hinted or now == :hinted or now == :aided)
}

// The standing of each of the grade's stones, from the first.
fn Ledger.standings_in(self, grade: Grade) -> List<Standing> {
  claim result.size == 500
  claim every number: StoneNumber { result[number - 1] == @standing(Address { grade, number }) }

  List.filled_by(stones_in_grade, at => @standing(Address { grade, number: at + 1 }))
}

pub fn Ledger.count_restored(self, grade: Grade) -> Int {
  @standings_in(grade).count(standing => standing.is_restored())
}

pub fn Ledger.count_unaided(self, grade: Grade) -> Int {
  @standings_in(grade).count(standing => standing == :unaided)
}

// The first of the grade's stones after `after` that's still broken, going round to the start if
// need be. So 0 gives the lowest.
pub fn Ledger.next_broken(self, grade: Grade, after: Int) -> Address? {
  claim (result is none)
    == (every number: StoneNumber { @standing(Address { grade, number }).is_restored() })
  claim if result is some(next) { next.grade == grade and not @standing(next).is_restored() }

  // It passes over no broken stone on the way.
  claim if result is some(next) {
    every number: StoneNumber {
      is_passed = if next.number > after {
        after < number < next.number
      } else {
        number > after or number < next.number
      }

      not is_passed or @standing(Address { grade, number }).is_restored()
    }
  }

  restored = @standings_in(grade).map(standing => standing.is_restored())
  Address { grade, number: try first_broken_after(restored, after) }
}
