// Measures where things are in the window.
import test_tabs { BoundingBox, BrowserTab, css, wait }

// These are on both sides of each width at which the layout changes.
pub const windows = [
  (320, 568), (340, 640), (390, 800), (699, 800), (700, 900), (1099, 700), (1100, 680),
  (1920, 1080),
]

// The grass round the stone's foot, which is there even while a gap is held open at the bottom.
pub fn foot(tab: BrowserTab) -> BoundingBox { tab.bounding_box(css(".foot")) }

pub fn is_in_window(box: BoundingBox, width: Int, height: Int) -> Bool {
  0.0 <= box.x < box.x + box.width <= F64(width)
    and 0.0 <= box.y <= box.y + box.height <= F64(height)
}

pub fn is_within_sides(box: BoundingBox, outer: BoundingBox, margin: F64) -> Bool {
  box.x >= outer.x + margin and box.x + box.width <= outer.x + outer.width - margin
}

pub fn expect_apart(labels: [BoundingBox]) {
  for at, label in labels {
    expect labels[..at].filter(other => other.overlaps(label)) == []
  }
}

pub fn expect_labels_apart(tab: BrowserTab) {
  expect_apart(tab.bounding_boxes(css(".stone .bracket text")))
}

// The whole game is in a phone's window. The header is too, so the page hasn't been scrolled.
pub fn expect_all_in_view(tab: BrowserTab) {
  wait(1s)
  needed = tab.bounding_boxes(css("h1, .riddle, .letters li, .verdict, .toolbar button, .fragment"))
  overlays = tab.bounding_boxes(css(".desk, .toolbar, .hint p, .onward > *"))
  expect (needed + overlays).filter(box => not is_in_window(box, 390, 700)) == []
  expect tab.bounding_boxes(css(".desk :is(li, .verdict)"))
    .all(box => is_within_sides(box, tab.bounding_box(css(".desk")), 8.0))
  for box in tab.bounding_boxes(css(".riddle, .field :is(.cut, .bracket text, .buttons)")) {
    expect overlays.filter(other => other.overlaps(box)) == []
  }
}

// The hint is wholly in a window of this size, with nothing over it.
pub fn expect_hint_in_view(tab: BrowserTab, width: Int, height: Int) {
  wait(1s)
  box = tab.bounding_box(css(".hint p"))
  expect is_in_window(box, width, height)
  others = tab.bounding_boxes(css("header, .desk, .toolbar, .onward, #notices"))
  expect others.filter(other => other.overlaps(box)) == []
}
