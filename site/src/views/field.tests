// These measure the stone on the screen, and compare it with what the page says.
import test_tabs { open_tab, wait }
import ../testing/onlooker { from_the_ground, middle, strokes_by_fragment, unit_of }
import ../testing/player { raise }

with test_tabs

test "the strokes on the screen spell SALMON, and each label is level with its letter" {
  tab = open_tab("/?stone=11")
  raise(tab, [-6, -4, -1, 7, 3])
  wait(1s)
  expect strokes_by_fragment(tab).join("") == ".>>>>.o.>>./.oo.>>>>>."

  // These are the first and last strokes of each letter. Only a first stroke has more than a step
  // under it, so no join parts a letter.
  letters = [(0, 3), (4, 4), (5, 6), (7, 7), (8, 9), (10, 14)]
  cuts = from_the_ground(tab, ".stone .cut")
  unit = unit_of(from_the_ground(tab, ".stone .fragment")[0])
  for at in 1..cuts.size {
    is_apart = middle(cuts[at - 1]) - middle(cuts[at]) > 22.0 * unit
    expect is_apart == letters.any(((first, _)) => first == at)
  }

  labels = from_the_ground(tab, ".stone .bracket text")
  for at, (first, last) in letters {
    expect (middle(labels[at]) - (middle(cuts[first]) + middle(cuts[last])) / 2.0).abs() < 3.0
  }
}

test "a fragment is held up by a break that doesn't fit, and settles when it does" {
  tab = open_tab("/")
  raise(tab, [2, -1])
  wait(1s)
  raised = from_the_ground(tab, ".stone .fragment")

  // The hill's height of -4 meets the saw's tooth at -8.
  lift = 4.0 * unit_of(raised[0])
  expect (raised[0].y - (raised[1].y + raised[1].height) - lift).abs() < 1.0

  tab.click("Turn fragment 1 over")
  wait(1s)
  settled = from_the_ground(tab, ".stone .fragment")
  expect (settled[0].y - (settled[1].y + settled[1].height)).abs() < 1.0
}
