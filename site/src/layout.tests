// These measure the page in windows of several sizes.
import test_tabs { BoundingBox, BrowserTab, css, open_tab, wait }
import ./player { raise, reading }
import ./rules/gift { Gift }

with test_tabs

// These are on both sides of each width at which the layout changes.
const windows = [
  (320, 568), (340, 640), (390, 800), (699, 800), (700, 900), (1099, 700), (1100, 680),
  (1920, 1080),
]

test "on a small phone, the chart's slanting letters line up with the others" {
  tab = open_tab("/")
  tab.resize(340, 640)
  (n, r) = (tab.bounding_box(css("[data-letter=n]")), tab.bounding_box(css("[data-letter=r]")))
  expect (r.x - n.x).abs() < 1.0 and (r.width - n.width).abs() < 1.0
}

fn is_within_sides(box: BoundingBox, outer: BoundingBox, margin: F64) -> Bool {
  box.x >= outer.x + margin and box.x + box.width <= outer.x + outer.width - margin
}

test "at any width, all that's in a panel stays clear of its sides" {
  set_time_limit(120s)
  tab = open_tab("/?gift={Gift("nqrinqri", "W".repeat(100)).code()}")
  raise(tab, [1, 2, 3, 4, 5, 6, 7])
  wait(1s)
  for (width, height) in windows {
    tab.resize(width, height)
    expect not tab.overflows_horizontally(css("html"))
    for panel in [".clue", ".desk", ".chart"] {
      outer = tab.bounding_box(css(panel))
      expect tab.bounding_boxes(css("{panel} *")).all(box => is_within_sides(box, outer, 8.0))
    }

    entries = tab.bounding_boxes(css(".entry"))
    for part in ["svg", "b", "i"] {
      for at, box in tab.bounding_boxes(css(".entry > {part}")) {
        expect is_within_sides(box, entries[at], -0.5)
      }
    }

    // Squeezing a letter's picture until it can't be read is no way to make it fit.
    expect tab.bounding_boxes(css(".entry > svg")).all(box => box.width >= 22.0)
  }
}

test "on a phone, a hint doesn't hide the top of a tall stone" {
  tab = open_tab("/?gift={Gift("nqrinqri", "A clue").code()}")
  tab.resize(390, 800)
  raise(tab, [1, 2, 3, 4, 5, 6, 7])
  tab.click("Hint")
  wait(1s)
  hint = tab.bounding_box(css(".hint p"))
  expect tab.bounding_boxes(css(".stone .cut")).count(cut => cut.overlaps(hint)) == 0
}

// These are the tallest stones, stacked so that bad joins hold them up. The first gets the longest
// hint that there is.
test "at any size, nothing lies over a stroke, a label or a fragment's buttons" {
  set_time_limit(120s)
  (query, moves) = each(
    ("stone=12", [-6, 2, 1, 4, 3, 5, 7]),
    ("stone=11", [1, 2, 3, 4, 5, 6, 7]),
    ("gift={Gift("nqrinqri", "A clue").code()}", [1, 2, 3, 4, 5, 6, 7]),
  )

  tab = open_tab("/?{query}")
  raise(tab, moves)
  tab.click("Hint")
  for (width, height) in windows {
    tab.resize(width, height)
    wait(1s)
    others = tab.bounding_boxes(css("header, .panel, .toolbar, .hint p"))
    for box in tab.bounding_boxes(css(".stone :is(.cut, .bracket text, .buttons)")) {
      expect others.filter(other => other.overlaps(box)) == []
    }
  }
}

fn expect_labels_apart(tab: BrowserTab) {
  labels = tab.bounding_boxes(css(".stone .bracket text"))
  for at, label in labels {
    expect labels[..at].filter(other => other.overlaps(label)) == []
  }
}

// The second stone is drawn as wide as any, and has the widest label, M, in the outer column.
test "at any size, the labels of short letters touch neither each other nor the tray" {
  set_time_limit(120s)
  (query, moves, letters) =
    each(("stone=11", [-6, -4, 2], "S A B H O"), ("quarry=easy-96", [4, -2], "A B M A"))

  tab = open_tab("/?{query}")
  raise(tab, moves)
  expect reading(tab) == letters
  for (width, height) in windows[..] + [(390, 700), (1280, 1200)] {
    tab.resize(width, height)
    wait(1s)
    expect_labels_apart(tab)
    tray = tab.bounding_box(css(".tray"))
    expect tab.bounding_boxes(css(".stone .bracket text")).all(label => not label.overlaps(tray))
  }
}
