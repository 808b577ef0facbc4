// The steps that page tests share. They reach the page through a tab, so app.stet is imported only
// to tell `stet test` that it's tested.
import test_tabs { BrowserTab, css, open_blank_tab, wait }
import ../app
import ./samples { moves_for, quarry_stone }

pub fn open_window(query: Str, width: Int, height: Int) -> BrowserTab {
  tab = open_blank_tab()
  tab.resize(width, height)
  tab.visit("/?{query}")
  tab
}

pub fn open_phone(query: Str) -> BrowserTab { open_window(query, 390, 700) }

// Puts these fragments on top in turn. A negative number is one that's turned over first.
pub fn raise(tab: BrowserTab, numbers: [Int]) {
  for number in numbers {
    if number < 0 { tab.click("Turn fragment {-number} over") }
    tab.click("Put fragment {number.abs()} on top")
  }
}

// Restores the quarry stone with this address, which is open and as it arrived.
pub fn restore(tab: BrowserTab, code: Str) {
  raise(tab, moves_for(quarry_stone(code)))
  expect is_restored(tab)
}

// The numbers on the stone, from the bottom up.
pub fn stacked(tab: BrowserTab) -> Text { tab.texts(css(".stone .number")).reversed().join(" ") }

pub fn loose(tab: BrowserTab) -> Text { tab.texts(css(".tray .number")).join(" ") }

// Writes moves as `stacked` and `loose` do, which don't say what's turned over.
pub fn numbers(moves: [Int]) -> Text { moves.map(number => "{number.abs()}").join(" ") }

// Where each fragment is and which way up, whether one is held, and what the page says of them.
pub fn look_at(tab: BrowserTab) -> List<Text> {
  [stacked(tab), loose(tab)] + tab.texts(css(".piece > .sr-only, .lifted, .letters li, .verdict"))
}

// Picks a fragment up with the mouse, and holds it over a point of the target.
pub fn hold_over(tab: BrowserTab, number: Int, target: Str, y: F64) {
  tab.point_at("Move fragment {number}", 60.0, 15.0)
  tab.pointer_down()
  tab.point_at(target, 60.0, y)
}

pub type Pointer = finger | mouse

// Taps this point of the window, which has to be on the field.
pub fn tap_point(tab: BrowserTab, pointer: Pointer, x: F64, y: F64) {
  field = tab.bounding_box(css(".field"))
  (across, down) = (x - field.x, y - field.y)
  match pointer {
    :finger => {
      tab.finger_down(css(".field"), across, down)
      tab.finger_up()
    }
    :mouse => {
      tab.point_at(css(".field"), across, down)
      tab.pointer_down()
      tab.pointer_up()
    }
  }

  wait(600ms)
}

// Taps at this height in the window, in line with the middle of the target.
pub fn tap_at(tab: BrowserTab, pointer: Pointer, target: Str, y: F64) {
  box = tab.bounding_box(target)
  tap_point(tab, pointer, box.x + box.width / 2.0, y)
}

// Taps a control this far down it, where 0 is its top and 1 is its foot.
pub fn tap_on(tab: BrowserTab, pointer: Pointer, target: Str, depth: F64 = 0.5) {
  box = tab.bounding_box(target)
  tap_at(tab, pointer, target, box.y + box.height * depth)
}

pub fn heading(tab: BrowserTab) -> List<Text> { tab.texts(css(".clue h2, .riddle")) }

pub fn is_restored(tab: BrowserTab) -> Bool { tab.count(css(".sun-up")) == 1 }

// The reading, with a space between letters. The labels beside the stone have to agree with it.
pub fn reading(tab: BrowserTab) -> Text {
  letters = tab.texts(css(".letters li"))
  expect tab.texts(css(".bracket text")).sorted() == letters.sorted()
  letters.join(" ")
}

pub fn verdict(tab: BrowserTab) -> Text { tab.texts(css(".verdict")).join(" ") }

pub fn hint(tab: BrowserTab) -> Text { tab.texts(css(".hint p")).join("") }

// Asks for hints and follows them, until the stone is restored or there's been one for each of
// seven fragments.
pub fn follow_hints(tab: BrowserTab) {
  for _ in 0..7 {
    if is_restored(tab) { return }
    tab.click("Hint")
    do_as_told(tab, hint(tab))
  }
}

// Goes by a hint's words alone, with the buttons and the keys.
fn do_as_told(tab: BrowserTab, said: Str) {
  named = said.replace(".", "").replace(",", "").words().list().filter_map(it => it.to_int())
  if said == "The whole stone is upside down." { return tab.click("Turn the stone") }
  number = named[0]
  if said.contains("way up") or said.contains("upside down") {
    tab.click("Turn fragment {number} over")
  }

  if said.contains("upside down") { return }
  if tab.is_visible("Take fragment {number} off") { tab.click("Take fragment {number} off") }
  if said.starts_with("Take") { return }

  others = stacked(tab).words().list().filter_map(it => it.to_int())
  below = others.find_where(it => it == named.get(1)).map(at => at + 1) else 0
  raise(tab, [number])
  if below == others.size { return }
  tab.press_in("Move fragment {number}", "space")
  for _ in below..others.size { tab.press("down") }
  tab.press("space")
}

// What the quarry shows for each grade, as "restored/unaided".
pub fn counts(tab: BrowserTab) -> Text {
  tab.click("Quarry")
  tallies = tab.texts(css(".tally"))
  tab.click("Close")
  tallies.map(it => it.replace(" restored, ", "/").replace(" unaided", "")).join(" ")
}
