// The steps that page tests share.
import test_tabs { BrowserTab, css, open_blank_tab, wait }

pub fn open_window(query: Str, width: Int, height: Int) -> BrowserTab {
  tab = open_blank_tab()
  tab.resize(width, height)
  tab.visit("/?{query}")
  tab
}

// Puts these fragments on top in turn. A negative number is one that's turned over first.
pub fn raise(tab: BrowserTab, numbers: [Int]) {
  for number in numbers {
    if number < 0 { tab.click("Turn fragment {-number} over") }
    tab.click("Put fragment {number.abs()} on top")
  }
}

// The numbers on the stone, from the bottom up.
pub fn stacked(tab: BrowserTab) -> Text { tab.texts(css(".stone .number")).reversed().join(" ") }

pub fn loose(tab: BrowserTab) -> Text { tab.texts(css(".tray .number")).join(" ") }

// Picks a fragment up with the mouse, and holds it over a point of the target.
pub fn hold_over(tab: BrowserTab, number: Int, target: Str, y: F64) {
  tab.point_at("Move fragment {number}", 60.0, 15.0)
  tab.pointer_down()
  tab.point_at(target, 60.0, y)
}

pub type Pointer = finger | mouse

// Taps at this height in the window, in line with the middle of the target.
pub fn tap_at(tab: BrowserTab, pointer: Pointer, target: Str, y: F64) {
  box = tab.bounding_box(target)
  field = tab.bounding_box(css(".field"))
  (across, down) = (box.x + box.width / 2.0 - field.x, y - field.y)
  match pointer {
    :finger => {
      tab.finger_down(css(".field"), across, down)
      tab.finger_up()
    }
    :mouse => {
      tab.point_at(css(".field"), across, down)
      tab.pointer_down()
      tab.pointer_up()
    }
  }

  wait(600ms)
}

// Taps a control this far down it, where 0 is its top and 1 is its foot.
pub fn tap_on(tab: BrowserTab, pointer: Pointer, target: Str, depth: F64 = 0.5) {
  box = tab.bounding_box(target)
  tap_at(tab, pointer, target, box.y + box.height * depth)
}

pub fn is_restored(tab: BrowserTab) -> Bool { tab.count(css(".sun-up")) == 1 }

// The reading, with a space between letters. The labels beside the stone have to agree with it.
pub fn reading(tab: BrowserTab) -> Text {
  letters = tab.texts(css(".letters li"))
  expect tab.texts(css(".bracket text")).sorted() == letters.sorted()
  letters.join(" ")
}

pub fn verdict(tab: BrowserTab) -> Text { tab.texts(css(".verdict")).join(" ") }

pub fn hint(tab: BrowserTab) -> Text { tab.texts(css(".hint p")).join("") }

// The hint is wholly in a window of this size, with nothing over it.
pub fn expect_hint_in_view(tab: BrowserTab, width: Int, height: Int) {
  wait(1s)
  box = tab.bounding_box(css(".hint p"))
  expect 0.0 <= box.x and box.x + box.width <= F64(width)
  expect 0.0 <= box.y and box.y + box.height <= F64(height)
  others = tab.bounding_boxes(css("header, .desk, .toolbar, .onward, #notices"))
  expect others.filter(other => other.overlaps(box)) == []
}
