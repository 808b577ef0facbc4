// The pictures of the stone show what the page says about it.
import test_tabs { css, open_tab, wait }
import ../testing/onlooker { from_the_ground, middle, strokes_by_fragment, unit_of }
import ../testing/player { raise, reading }

with test_tabs

test "the strokes on the screen spell SALMON, and each label is level with its letter" {
  tab = open_tab("/?stone=11")
  raise(tab, [-6, -4, -1, 7, 3])
  wait(1s)
  expect strokes_by_fragment(tab).join("") == ".>>>>.o.>>./.oo.>>>>>."

  // These are the first and last strokes of each letter. Only a first stroke has more than a step
  // under it, so no join parts a letter.
  letters = [(0, 3), (4, 4), (5, 6), (7, 7), (8, 9), (10, 14)]
  cuts = from_the_ground(tab, ".stone .cut")
  unit = unit_of(from_the_ground(tab, ".stone .fragment")[0])
  for at in 1..cuts.size {
    is_apart = middle(cuts[at - 1]) - middle(cuts[at]) > 22.0 * unit
    expect is_apart == letters.any(((first, _)) => first == at)
  }

  labels = from_the_ground(tab, ".stone .bracket text")
  for at, (first, last) in letters {
    expect (middle(labels[at]) - (middle(cuts[first]) + middle(cuts[last])) / 2.0).abs() < 3.0
  }
}

test "a fragment is held up by a break that doesn't fit, and settles when it does" {
  tab = open_tab("/")
  raise(tab, [2, -1])
  wait(1s)
  raised = from_the_ground(tab, ".stone .fragment")

  // The hill's height of -4 meets the saw's tooth at -8.
  lift = 4.0 * unit_of(raised[0])
  expect (raised[0].y - (raised[1].y + raised[1].height) - lift).abs() < 1.0

  tab.click("Turn fragment 1 over")
  wait(1s)
  settled = from_the_ground(tab, ".stone .fragment")
  expect (settled[0].y - (settled[1].y + settled[1].height)).abs() < 1.0
}

test "a fragment's picture and its description change sides when it's turned" {
  tab = open_tab("/")
  raise(tab, [2])
  expect tab.is_visible("From the bottom: worn end, a gap, 4 to the right, a gap, hill break.")
  edge = tab.bounding_box(css(".stone .fragment"))
  middle = edge.x + edge.width / 2.0
  cuts = tab.bounding_box(css(".stone .cuts"))
  expect cuts.x > middle - 5.0

  tab.click("Turn fragment 2 over")
  wait(1s)
  expect reading(tab) == "C"
  expect tab.is_visible("From the bottom: dale break, a gap, 4 to the left, a gap, worn end.")
  turned_cuts = tab.bounding_box(css(".stone .cuts"))
  expect turned_cuts.x + turned_cuts.width < middle + 5.0
}

test "the help's pictures show what its captions say" {
  tab = open_tab("/")
  tab.click("How to play")
  expect tab.texts(css("figure text")) == ["F", "T", "C", "?"]
  expect tab.count(css("figure .misfit")) == 0
  tab.click("Back to the stone")
  expect tab.count(css("figure")) == 0
}
