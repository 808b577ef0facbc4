// These measure the stone on the screen, and compare it with what the page says.
import test_tabs { BrowserTab, css, open_tab, wait }
import ../testing/onlooker { from_the_ground, middle, symbol_of }
import ../testing/player { raise }

with test_tabs

// Writes down the strokes that show, with a dot wherever there's more than a step between two.
fn strokes_on_screen(tab: BrowserTab) -> Text {
  stone = tab.bounding_boxes(css(".stone .fragment"))[0]
  unit = stone.width / 200.0
  edge = stone.x + stone.width / 2.0
  cuts = from_the_ground(tab, ".stone .cut")
  var notation = ""
  for at, cut in cuts {
    if at > 0 and middle(cuts[at - 1]) - middle(cut) > 22.0 * unit { notation.push('.') }
    notation.add(symbol_of(cut, edge, unit))
  }

  notation
}

test "the strokes on the screen spell SALMON, and each label is level with its letter" {
  tab = open_tab("/?stone=11")
  raise(tab, [-6, -4, -1, 7, 3])
  wait(1s)
  expect strokes_on_screen(tab) == ">>>>.o.>>./.oo.>>>>>"

  cuts = from_the_ground(tab, ".stone .cut")
  labels = from_the_ground(tab, ".stone .bracket text")
  for at, (first, last) in [(0, 3), (4, 4), (5, 6), (7, 7), (8, 9), (10, 14)] {
    expect (middle(labels[at]) - (middle(cuts[first]) + middle(cuts[last])) / 2.0).abs() < 3.0
  }
}

test "a fragment is held up by a break that doesn't fit, and settles when it does" {
  tab = open_tab("/")
  raise(tab, [2, -1])
  wait(1s)
  raised = from_the_ground(tab, ".stone .fragment")

  // The hill's height of -4 meets the saw's tooth at -8, and the picture is 200 units wide.
  lift = 4.0 * raised[0].width / 200.0
  expect (raised[0].y - (raised[1].y + raised[1].height) - lift).abs() < 1.0

  tab.click("Turn fragment 1 over")
  wait(1s)
  settled = from_the_ground(tab, ".stone .fragment")
  expect (settled[0].y - (settled[1].y + settled[1].height)).abs() < 1.0
}
