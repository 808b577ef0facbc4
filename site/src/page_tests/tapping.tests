// What a second tap does, once a first has picked a fragment up.
import test_tabs { BrowserTab, css, open_tab, wait }
import ../testing/onlooker { from_the_ground }
import ../testing/player {
  Pointer, is_restored, look_at, loose, numbers, open_window, raise, reading, stacked, tap_at,
  tap_on, tap_point, verdict,
}

with test_tabs

// A finger is on a phone, and a mouse on a laptop.
fn open_stacked(pointer: Pointer, stone: Int, moves: [Int]) -> BrowserTab {
  (width, height) = if pointer == :finger { (390, 700) } else { (1280, 800) }
  tab = open_window("stone={stone}", width, height)
  raise(tab, moves)
  wait(1s)
  tab
}

fn top_of_stone(tab: BrowserTab) -> F64 { tab.bounding_boxes(css(".stone .fragment"))[0].y }

test "tapping a fragment and then the hillside puts it there" {
  tab = open_tab("/")
  tab.tap("Move fragment 2")
  tab.tap(css(".stone .sortable"))
  expect stacked(tab) == "2"
}

test "a tap on the sky puts a fragment on top, whether it was loose or stacked" {
  set_time_limit(120s)
  pointer = each(Pointer.finger, Pointer.mouse)
  tab = open_stacked(pointer, 1, each([2, 1][..], [2, 3, 1][..]))
  tap_on(tab, pointer, "Move fragment 3")
  tap_at(tab, pointer, "Move fragment 1", top_of_stone(tab) - 60.0)
  expect stacked(tab) == "2 1 3" and reading(tab) == "S U N" and is_restored(tab)
}

test "a tap on the lower half of the lowest fragment puts another under it" {
  set_time_limit(120s)
  pointer = each(Pointer.finger, Pointer.mouse)
  tab = open_stacked(pointer, 1, [1, 3])
  tap_on(tab, pointer, "Move fragment 2")
  tap_on(tab, pointer, "Move fragment 1", depth: 0.75)
  expect stacked(tab) == "2 1 3" and is_restored(tab)
}

test "a tap on either side of a join puts a fragment in that join" {
  set_time_limit(120s)
  pointer = each(Pointer.finger, Pointer.mouse)
  (number, depth) = each((1, 0.25), (3, 0.75))
  tab = open_stacked(pointer, 1, [1, 3])
  tap_on(tab, pointer, "Move fragment 2")
  tap_on(tab, pointer, "Move fragment {number}", depth: depth)
  expect stacked(tab) == "1 2 3" and reading(tab) == "U S N"
  expect verdict(tab) == "2 joins don't fit."
}

test "a click beside the stone goes by its height" {
  tab = open_stacked(:mouse, 1, [2, 3])
  tap_on(tab, :mouse, "Move fragment 1")
  lowest = from_the_ground(tab, ".stone .fragment")[0]
  tap_point(tab, :mouse, lowest.x - 90.0, lowest.y + lowest.height * 0.25)
  expect stacked(tab) == "2 1 3" and reading(tab) == "S U N" and is_restored(tab)
}

// The fragments differ in height, and bad joins hold them apart. Each tap on one is near its
// middle.
test "any fragment, loose or stacked, lands at any place on the stone that's tapped" {
  set_time_limit(5m)
  pointer = each(Pointer.finger, Pointer.mouse)
  stack = [1, 4, 3]
  tab = open_stacked(pointer, 12, stack)
  for held in [1, 4, 3, 6] {
    others = stack.filter(number => number != held)

    // These are the halves of the other fragments from the ground up, and then the sky.
    for half in 0..=2 * others.size {
      sky = top_of_stone(tab) - 30.0
      tap_on(tab, pointer, "Move fragment {held}")
      if others.get(half / 2) is some(other) {
        tap_on(
          tab,
          pointer,
          "Move fragment {other}",
          depth: if half % 2 == 0 { 0.56 } else { 0.44 },
        )
      } else {
        tap_at(tab, pointer, css(".foot"), sky)
      }

      below = (half + 1) / 2
      expected = others[..below] + [held] + others[below..]
      expect stacked(tab) == numbers(expected) and tab.count(css(".lifted")) == 0
      if expected != stack { tab.press("ctrl+z") }
      wait(600ms)
      expect stacked(tab) == numbers(stack)
    }
  }
}

test "a tap on a loose fragment puts a stacked one in its place in the tray, as one move" {
  tab = open_stacked(:finger, 12, [6, 2, 5])
  tap_on(tab, :finger, "Move fragment 2")
  tap_on(tab, :finger, "Move fragment 3")
  expect stacked(tab) == "6 5" and reading(tab) == "O M O G"
  expect verdict(tab) == "1 join doesn't fit." and loose(tab) == "1 2 3 4 7"
  tab.tap("Undo")
  expect reading(tab) == "O M M E G"
}

test "Turn the stone does what it says, and the tapped fragment is let go" {
  tab = open_stacked(:finger, 5, [2, 4, 1])
  expect reading(tab) == "R E U"
  tap_on(tab, :finger, "Move fragment 3")
  expect tab.texts(css(".lifted .number")) == ["3"]
  tap_on(tab, :finger, "Turn the stone")
  expect stacked(tab) == "1 4 2" and reading(tab) == "U E R"
  expect verdict(tab) == "The breaks fit so far."
  expect loose(tab) == "3" and tab.count(css(".lifted")) == 0
}

test "another fragment's button does what it says, and the tapped one is let go" {
  set_time_limit(120s)
  pointer = each(Pointer.finger, Pointer.mouse)
  tab = open_stacked(pointer, 12, [6, 2, 5])
  for (button, stack, tray, letters) in [
    ("Take fragment 2 off", "6 5", "1 3 4 7 2", "O M O G"),
    ("Turn fragment 2 over", "6 2 5", "1 3 4 7", "O M O M O G"),
    ("Put fragment 3 on top", "6 2 5 3", "1 4 7", "O M M E G A A"),
  ] {
    tap_on(tab, pointer, "Move fragment 1")
    expect tab.texts(css(".lifted .number")) == ["1"]
    tap_on(tab, pointer, button)
    expect stacked(tab) == stack and loose(tab) == tray and reading(tab) == letters
    expect tab.count(css(".lifted")) == 0
    tab.click("Undo")
    wait(600ms)
    expect stacked(tab) == "6 2 5" and loose(tab) == "1 3 4 7" and reading(tab) == "O M M E G"
  }
}

// A fragment that's held by the keys has also been carried to another place.
test "whichever fragment is held, every other's buttons do just what they do with none held" {
  set_time_limit(5m)
  (pointer, held, is_by_keys) =
    each((Pointer.finger, 1, false), (Pointer.mouse, 3, false), (Pointer.mouse, 1, true))
  tab = open_stacked(pointer, 2, [3, 2])
  before = look_at(tab)
  for number in [1, 2, 3].filter(number => number != held) {
    for button in ["Turn fragment {number} over", css("#send-{number}")] {
      tap_on(tab, pointer, button)
      with_none_held = look_at(tab)
      tab.press("ctrl+z")
      wait(600ms)

      if is_by_keys {
        for key in ["space", "right", "down"] { tab.press_in("Move fragment {held}", key) }
        wait(600ms)
      } else {
        tap_on(tab, pointer, "Move fragment {held}")
      }

      expect tab.count(css(".lifted")) == 1
      tap_on(tab, pointer, button)
      expect look_at(tab) == with_none_held and with_none_held != before
      tab.press("ctrl+z")
      wait(600ms)
      expect look_at(tab) == before
    }
  }
}
