// The steps that page tests share.
import test_tabs { BrowserTab, css }

// Puts these fragments on top in turn. A negative number is one that's turned over first.
pub fn raise(tab: BrowserTab, numbers: [Int]) {
  for number in numbers {
    if number < 0 { tab.click("Turn fragment {-number} over") }
    tab.click("Put fragment {number.abs()} on top")
  }
}

// The numbers on the stone, from the bottom up.
pub fn stacked(tab: BrowserTab) -> Text { tab.texts(css(".stone .number")).reversed().join(" ") }

pub fn loose(tab: BrowserTab) -> Text { tab.texts(css(".tray .number")).join(" ") }

// Picks a fragment up with the mouse, and holds it over a point of the target.
pub fn hold_over(tab: BrowserTab, number: Int, target: Str, y: F64) {
  tab.point_at("Move fragment {number}", 60.0, 15.0)
  tab.pointer_down()
  tab.point_at(target, 60.0, y)
}

pub fn is_restored(tab: BrowserTab) -> Bool { tab.count(css(".sun-up")) == 1 }

// The reading, with a space between letters. The labels beside the stone have to agree with it.
pub fn reading(tab: BrowserTab) -> Text {
  letters = tab.texts(css(".letters li"))
  expect tab.texts(css(".bracket text")).sorted() == letters.sorted()
  letters.join(" ")
}

pub fn verdict(tab: BrowserTab) -> Text { tab.texts(css(".verdict")).join(" ") }
