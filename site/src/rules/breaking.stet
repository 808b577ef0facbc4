// Breaks a stone, and scatters its fragments. Links and the quarry rely on these draws, so none of
// them may change.
import random
import ./fragment { Break, End, Fragment }
import ./stack { assembled, breaks_fit }

const most_fragments = 7

// Breaks a stone into fragments of about four steps, with no regard for its letters.
pub fn shatter(stone: Fragment, edit rng: random.Rng) -> List<Fragment> {
  require stone.marks.size >= 4
  claim breaks_fit(result) and assembled(result) == stone.marks

  // This is a bare number on purpose, so that a change to most_fragments can't pass unnoticed.
  claim result.size <= 7

  // With only a few shapes, some breaks fit in more than one place.
  shapes = rng.sample(Break.all, 3)
  count = (stone.marks.size / 4).clamp(2, most_fragments)
  var fragments: List<Fragment> = [], start = 0, bottom = stone.bottom
  for at in 1..count {
    invariant 0 <= start <= stone.marks.size and assembled(fragments) == stone.marks[..start]

    end = at * stone.marks.size / count + rng.below(2)
    top = End.broken(shapes[rng.below(shapes.size)])
    fragments.push(Fragment { bottom, marks: stone.marks[start..end], top })
    (start, bottom) = (end, top)
  }

  fragments.push(Fragment { bottom, marks: stone.marks[start..], top: stone.top })
  fragments
}

// Whether `scattered` has each of the fragments once, in any order and either way up.
pub spec fn is_scattering(scattered: [Fragment], fragments: [Fragment]) -> Bool {
  any order: List<Fragment> {
    is_permutation(order, fragments) and is_in_order(scattered, order)
  }
}

spec fn is_in_order(scattered: [Fragment], order: [Fragment]) -> Bool {
  scattered.size == order.size
    and (every at, fragment in order {
      scattered[at] == fragment or scattered[at] == fragment.turned()
    })
}

// Shuffles the fragments, and turns about half of them over.
pub fn scatter(take fragments: List<Fragment>, edit rng: random.Rng) -> List<Fragment> {
  claim is_scattering(result, old fragments)

  rng.shuffle(edit fragments)

  // `float` is promised not to change, where `chance` isn't.
  scattered =
    fragments.map(fragment => if rng.float() < 0.5 { fragment.turned() } else { fragment })
  prove is_in_order(scattered, fragments)
  scattered
}
