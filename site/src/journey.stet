// Which practice stone is open, and which have been restored.
import router
import storage
import ./rules/practice { stones }
import ./rules/progress { Progress, Restoration }

live saved = storage.slot("ogham-progress", Progress())
pub live progress: Progress = @saved.value

// This is settled as the page loads, so that restoring a stone doesn't whisk it away.
var opening_number = @progress.next_broken(stones, 0) else 1

pub live number: Int = number_in_address() else @opening_number

fn number_in_address() -> Int? {
  asked = try (try router.query("stone")).to_int()
  if 1 <= asked <= stones.size { asked } else { none }
}

pub fn record(restoration: Restoration) { @saved.change(it => it.add(restoration)) }
