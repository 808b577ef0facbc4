// The steps that page tests share.
import test_tabs { BrowserTab, css, open_blank_tab, wait }
import ./rules/board { Board }
import ./rules/grades { Address }
import ./rules/puzzle { Puzzle }
import ./rules/quarry { puzzle_at }
import ./rules/solver

// These were worked out by hand from practice.stet.
pub const solutions: List<(List<Int>, Text)> = [
  ([2, 1, 3], "S U N"),
  ([-3, 2, -1], "B O A T"),
  ([-2, 4, 1, 3], "R A I N"),
  ([-4, -1, 3, 2], "S E A L"),
  ([-3, -1, -4, -2], "D E E R"),
  ([3, 5, -1, -4], "S O NG"),
  ([-2, -4, -6, 1, 5], "A L D E R"),
  ([-5, -2, 4, -1, -3], "H E R O N"),
  ([-3, -5, 1, 4], "B O A R"),
  ([-5, 3, 6, -1, -4], "H A Z E L"),
  ([-6, -4, -1, 7, 3], "S A L M O N"),
  ([-6, -2, 5, -7, 1, 3, -4], "M E M O R I A L"),
]

pub fn open_window(query: Str, width: Int, height: Int) -> BrowserTab {
  tab = open_blank_tab()
  tab.resize(width, height)
  tab.visit("/?{query}")
  tab
}

// Puts these fragments on top in turn. A negative number is one that's turned over first.
pub fn raise(tab: BrowserTab, numbers: [Int]) {
  for number in numbers {
    if number < 0 { tab.click("Turn fragment {-number} over") }
    tab.click("Put fragment {number.abs()} on top")
  }
}

pub fn quarry_stone(code: Str) -> Puzzle {
  puzzle_at(Address.from_code(code) else panic("there's no {code}"))
}

// What to give `raise`, to restore a stone whose fragments lie as they arrived.
pub fn moves_for(puzzle: Puzzle) -> List<Int> {
  tray = Board(puzzle.fragments).tray
  solution = solver.finish([], tray, puzzle.answers) else panic("it can't be restored")
  solution.map(piece => if tray.has(piece) { piece.number } else { -piece.number })
}

// The numbers on the stone, from the bottom up.
pub fn stacked(tab: BrowserTab) -> Text { tab.texts(css(".stone .number")).reversed().join(" ") }

pub fn loose(tab: BrowserTab) -> Text { tab.texts(css(".tray .number")).join(" ") }

// Picks a fragment up with the mouse, and holds it over a point of the target.
pub fn hold_over(tab: BrowserTab, number: Int, target: Str, y: F64) {
  tab.point_at("Move fragment {number}", 60.0, 15.0)
  tab.pointer_down()
  tab.point_at(target, 60.0, y)
}

pub type Pointer = finger | mouse

// Taps at this height in the window, in line with the middle of the target.
pub fn tap_at(tab: BrowserTab, pointer: Pointer, target: Str, y: F64) {
  box = tab.bounding_box(target)
  field = tab.bounding_box(css(".field"))
  (across, down) = (box.x + box.width / 2.0 - field.x, y - field.y)
  match pointer {
    :finger => {
      tab.finger_down(css(".field"), across, down)
      tab.finger_up()
    }
    :mouse => {
      tab.point_at(css(".field"), across, down)
      tab.pointer_down()
      tab.pointer_up()
    }
  }

  wait(600ms)
}

// Taps a control this far down it, where 0 is its top and 1 is its foot.
pub fn tap_on(tab: BrowserTab, pointer: Pointer, target: Str, depth: F64 = 0.5) {
  box = tab.bounding_box(target)
  tap_at(tab, pointer, target, box.y + box.height * depth)
}

pub fn is_restored(tab: BrowserTab) -> Bool { tab.count(css(".sun-up")) == 1 }

// The reading, with a space between letters. The labels beside the stone have to agree with it.
pub fn reading(tab: BrowserTab) -> Text {
  letters = tab.texts(css(".letters li"))
  expect tab.texts(css(".bracket text")).sorted() == letters.sorted()
  letters.join(" ")
}

pub fn verdict(tab: BrowserTab) -> Text { tab.texts(css(".verdict")).join(" ") }

pub fn hint(tab: BrowserTab) -> Text { tab.texts(css(".hint p")).join("") }

// The hint is wholly in a window of this size, with nothing over it.
pub fn expect_hint_in_view(tab: BrowserTab, width: Int, height: Int) {
  wait(1s)
  box = tab.bounding_box(css(".hint p"))
  expect 0.0 <= box.x and box.x + box.width <= F64(width)
  expect 0.0 <= box.y and box.y + box.height <= F64(height)
  others = tab.bounding_boxes(css("header, .desk, .toolbar, .onward, #notices"))
  expect others.filter(other => other.overlaps(box)) == []
}
