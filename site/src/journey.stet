// Which stones have been restored, among the practice stones and in the quarry, and which practice
// stone is open.
import router
import storage
import ./rules/grades { Address }
import ./rules/practice { stones }
import ./rules/practice_progress { PracticeProgress }
import ./rules/quarry_progress { QuarryProgress }
import ./rules/restoration { Restoration }

// Browsers have had this key since before there was a quarry, so it keeps its name.
live saved_practice = storage.slot("ogham-progress", PracticeProgress())
pub live practice: PracticeProgress = @saved_practice.value

pub fn note_practice_restored(restoration: Restoration) {
  @saved_practice.change(it => it.note_restored(restoration))
}

live saved_quarry = storage.slot("ogham-quarry", QuarryProgress())
pub live quarry: QuarryProgress = @saved_quarry.value

pub fn note_quarry_restored(stone: Address) { @saved_quarry.change(it => it.note_restored(stone)) }

pub fn note_quarry_hint(stone: Address) { @saved_quarry.change(it => it.note_hint(stone)) }

// This is settled as the page loads, so that restoring a stone doesn't whisk it away.
var opening_number = @practice.first_broken(stones) else 1

pub live practice_number: Int = number_in_address() else @opening_number

fn number_in_address() -> Int? {
  asked = try (try router.query("stone")).to_int()
  if 1 <= asked <= stones.size { asked } else { none }
}
