// Progress through the practice stones.
import test_tabs { css, open_blank_tab, open_tab, wait }
import ../testing/player { hold_over, is_restored, raise, reading, stacked }
import ../testing/samples { saved_progress, solutions }

with test_tabs

test "all twelve stones can be restored, one after another" {
  set_time_limit(120s)
  tab = open_tab("/")
  for at, solution in solutions {
    expect tab.texts(css("nav [aria-current]")) == ["{at + 1}"]
    expect stacked(tab) == "" and not tab.is_visible("Next stone")
    raise(tab, solution.moves)
    expect reading(tab) == solution.reading and is_restored(tab)
    expect tab.count(css("nav .restored")) == at + 1
    if at < 11 { tab.click("Next stone") }
  }

  expect tab.is_visible("All 12 stones are standing.")
}

test "progress outlasts a reload, which opens the first stone that's still broken" {
  tab = open_tab("/")
  raise(tab, [2, 1, 3])
  tab.reload()
  expect tab.texts(css("nav .restored")) == ["1"] and tab.is_visible("Head over Heels")
}

test "a stone isn't recorded if its last piece is only held in place" {
  tab = open_tab("/")
  raise(tab, [2, 1])
  hold_over(tab, 3, css(".stone .sortable"), 30.0)
  tab.press("escape")
  wait(1s)
  expect tab.count(css("nav .restored")) == 0
}

test "the right word isn't recorded until its joins fit, and then it is for good" {
  tab = open_tab("/")
  raise(tab, [2, -1, 3])
  expect reading(tab) == "S U N" and tab.count(css("nav .restored")) == 0
  expect tab.stored(:local, "ogham-progress") is none

  tab.click("Turn fragment 1 over")
  tab.click("Start over")
  expect tab.texts(css("nav .restored")) == ["1"]
  expect tab.stored(:local, "ogham-progress") == `{"words":["SUN"]}`
}

test "progress that's already saved is read, and with every stone standing the first is opened" {
  tab = open_blank_tab()
  tab.store(:local, "ogham-progress", saved_progress(solutions))
  tab.visit("/")
  expect tab.count(css("nav .restored")) == 12 and tab.is_visible("Three Pieces")
}

test "two tabs keep each other's progress" {
  one = open_tab("/?stone=1")
  other = open_tab("/?stone=2")
  raise(one, [2, 1])
  raise(other, [-3, 2, -1])
  raise(one, [3])
  expect one.texts(css("nav .restored")) == ["1", "2"]
  expect other.texts(css("nav .restored")) == ["1", "2"]
}

test "the game can be played when what's saved is damaged and nothing more can be" {
  tab = open_blank_tab()
  tab.store(:local, "ogham-progress", "not JSON")
  tab.set_storage_full(true)
  tab.visit("/")
  raise(tab, [2, 1, 3])
  expect is_restored(tab) and tab.is_visible("Next stone")
}
