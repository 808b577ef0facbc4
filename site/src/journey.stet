// Which practice stone is open, and which stones have been restored, there and in the quarry.
import router
import storage
import ./rules/grades { Address }
import ./rules/ledger { Ledger }
import ./rules/practice { stones }
import ./rules/progress { Progress, Restoration }

live saved = storage.slot("ogham-progress", Progress())
pub live progress: Progress = @saved.value

// This is settled as the page loads, so that restoring a stone doesn't whisk it away.
var opening_number = @progress.next_broken(stones, 0) else 1

pub live number: Int = number_in_address() else @opening_number

fn number_in_address() -> Int? {
  asked = try (try router.query("stone")).to_int()
  if 1 <= asked <= stones.size { asked } else { none }
}

pub fn record(restoration: Restoration) { @saved.change(it => it.add(restoration)) }

live saved_ledger = storage.slot("ogham-quarry", Ledger())
pub live ledger: Ledger = @saved_ledger.value

pub fn note_hint(stone: Address) { @saved_ledger.change(it => it.note_hint(stone)) }

pub fn note_restored(stone: Address) { @saved_ledger.change(it => it.note_restored(stone)) }
