// A link to each practice stone.
import ../journey
import ../rules/practice { stones }

pub view Picker(current: Int?) {
  <nav aria-label="Practice stones">
    for at, stone in stones key at {
      number = at + 1
      is_restored = journey.practice.has_restored(stone)
      <a
        href="?stone={number}"
        class.restored={is_restored}
        aria-label={if is_restored { "Stone {number}, restored" } else { "Stone {number}" }}
        aria-current={if current == number { "page" }}
        data-tip={stone.title}
      >
        {number}
      </a>
    }
  </nav>
}
