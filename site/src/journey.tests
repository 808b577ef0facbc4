import test_tabs { css, open_blank_tab, open_tab, wait }
import ./testing/player { hold_over, is_restored, loose, raise, reading, stacked, verdict }
import ./testing/samples { moves_for_stone, saved_progress, solutions }

with test_tabs

test "all twelve stones can be restored, one after another" {
  set_time_limit(120s)
  tab = open_tab("/")
  for at, solution in solutions {
    expect tab.texts(css("nav [aria-current]")) == ["{at + 1}"]
    expect stacked(tab) == "" and not tab.is_visible("Next stone")
    raise(tab, solution.moves)
    expect reading(tab) == solution.reading and is_restored(tab)
    expect tab.count(css("nav .restored")) == at + 1
    if at < 11 { tab.click("Next stone") }
  }

  expect tab.is_visible("All 12 stones are standing.")
}

test "progress outlasts a reload, which opens the first stone that's still broken" {
  tab = open_tab("/")
  raise(tab, [2, 1, 3])
  tab.reload()
  expect tab.texts(css("nav .restored")) == ["1"] and tab.is_visible("Head over Heels")
}

test "a stone can be chosen out of order, and Back returns from it" {
  tab = open_tab("/")
  raise(tab, [2])
  tab.click("Stone 12")
  expect stacked(tab) == "" and loose(tab) == "1 2 3 4 5 6 7"
  raise(tab, moves_for_stone(12))
  expect tab.attribute("Next stone", "href") == "?stone=1"
  tab.back()
  expect tab.is_visible("Three Pieces") and stacked(tab) == "2" and loose(tab) == "1 3"
}

test "an address that names no stone opens the first" {
  stone = each("0", "13", "-1", "x", "")
  expect open_tab("/?stone={stone}").is_visible("Three Pieces")
}

test "either answer is accepted, with a fragment left over or not" {
  tab = open_tab("/?stone=9")
  raise(tab, [-3, -5, 1, 4])
  expect reading(tab) == "B O A R" and loose(tab) == "2" and is_restored(tab)
  expect tab.is_visible("It has another answer, too.")

  for number in [4, 1, 5] { tab.click("Take fragment {number} off") }
  raise(tab, [-2, 5, 1, 4])
  expect reading(tab) == "B E A R" and is_restored(tab)
  expect not tab.is_visible("It has another answer, too.")
}

test "six notches that meet at a good join are unreadable, and aren't taken for E and O" {
  tab = open_tab("/?stone=8")
  raise(tab, [-5, -1])
  expect reading(tab) == "H ? L" and tab.texts(css(".letters .unreadable")) == ["?"]
  expect tab.texts(css(".bracket.unreadable text")) == ["?"]
  expect tab.texts(css(".lit b")) == ["L", "H"]
  expect verdict(tab) == "A group of 6 strokes is unreadable. No letter has more than five."
}

test "a whole stone that's upside down isn't accepted" {
  tab = open_tab("/?stone=5")
  raise(tab, [2, 4, 1, 3])
  expect reading(tab) == "R E E L" and not is_restored(tab)
  expect verdict(tab) == "The stone is whole, but that doesn't answer the clue."
}

test "a stone isn't recorded if its last piece is only held in place" {
  tab = open_tab("/")
  raise(tab, [2, 1])
  hold_over(tab, 3, css(".stone .sortable"), 30.0)
  tab.press("escape")
  wait(1s)
  expect tab.count(css("nav .restored")) == 0
}

test "the right word isn't recorded until its joins fit, and then it is for good" {
  tab = open_tab("/")
  raise(tab, [2, -1, 3])
  expect reading(tab) == "S U N" and tab.count(css("nav .restored")) == 0
  expect tab.stored(:local, "ogham-progress") is none

  tab.click("Turn fragment 1 over")
  tab.click("Start over")
  expect tab.texts(css("nav .restored")) == ["1"]
  expect tab.stored(:local, "ogham-progress") == `{"words":["SUN"]}`
}

test "progress that's already saved is read, and with every stone standing the first is opened" {
  tab = open_blank_tab()
  tab.store(:local, "ogham-progress", saved_progress(solutions))
  tab.visit("/")
  expect tab.count(css("nav .restored")) == 12 and tab.is_visible("Three Pieces")
}

test "two tabs keep each other's progress" {
  one = open_tab("/?stone=1")
  other = open_tab("/?stone=2")
  raise(one, [2, 1])
  raise(other, [-3, 2, -1])
  raise(one, [3])
  expect one.texts(css("nav .restored")) == ["1", "2"]
  expect other.texts(css("nav .restored")) == ["1", "2"]
}

test "the game can be played when what's saved is damaged and nothing more can be" {
  tab = open_blank_tab()
  tab.store(:local, "ogham-progress", "not JSON")
  tab.set_storage_full(true)
  tab.visit("/")
  raise(tab, [2, 1, 3])
  expect is_restored(tab) and tab.is_visible("Next stone")
}
