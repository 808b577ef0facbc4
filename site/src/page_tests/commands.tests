// Undo, Redo, Turn the stone and Start over.
import test_tabs { css, open_tab }
import ../testing/player { is_restored, loose, raise, reading, stacked }

with test_tabs

test "moves and turns are undone and redone one at a time" {
  tab = open_tab("/")
  expect tab.is_disabled("Undo") and tab.is_disabled("Redo")
  raise(tab, [2, 1])
  tab.click("Turn fragment 2 over")
  expect reading(tab) == "C U"
  tab.click("Undo")
  expect reading(tab) == "S U"
  tab.click("Undo")
  expect stacked(tab) == "2" and loose(tab) == "1 3"
  tab.click("Redo")
  expect reading(tab) == "S U"

  raise(tab, [3])
  expect is_restored(tab) and tab.is_disabled("Redo")
}

test "undoing while a fragment is held leaves every fragment in one place" {
  tab = open_tab("/")
  raise(tab, [2, 1])
  tab.press_in("Move fragment 3", "space")
  tab.press("right")
  tab.press("ctrl+z")
  tab.press("ctrl+z")
  tab.press("space")
  expect stacked(tab) == "3" and loose(tab) == "1 2"
}

test "one stone's moves can't be undone on the next" {
  tab = open_tab("/")
  raise(tab, [2])
  tab.click("Stone 2")
  expect tab.is_disabled("Undo")
}

test "starting over lays the fragments out as they were, and can be undone" {
  tab = open_tab("/")
  expect tab.is_disabled("Start over") and tab.is_disabled("Turn the stone")
  raise(tab, [-3, 2])
  tab.click("Start over")
  expect stacked(tab) == "" and loose(tab) == "1 2 3" and tab.is_disabled("Start over")
  tab.click("Undo")
  expect reading(tab) == "Q S"
}

test "turning the whole stone makes a reel into a deer" {
  tab = open_tab("/?stone=5")
  raise(tab, [2, 4, 1, 3])
  tab.click("Turn the stone")
  expect stacked(tab) == "3 1 4 2" and reading(tab) == "D E E R"
  expect is_restored(tab) and tab.texts(css("nav .restored")) == ["5"]
}
