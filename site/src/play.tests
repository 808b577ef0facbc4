import test_tabs { css, open_tab }
import ./testing/player { hint, is_restored, loose, raise, reading, stacked }
import ./testing/samples { cat_query, cut_short_query }

with test_tabs

test "moves and turns are undone and redone one at a time" {
  tab = open_tab("/")
  expect tab.is_disabled("Undo") and tab.is_disabled("Redo")
  raise(tab, [2, 1])
  tab.click("Turn fragment 2 over")
  expect reading(tab) == "C U"
  tab.click("Undo")
  expect reading(tab) == "S U"
  tab.click("Undo")
  expect stacked(tab) == "2" and loose(tab) == "1 3"
  tab.click("Redo")
  expect reading(tab) == "S U"

  raise(tab, [3])
  expect is_restored(tab) and tab.is_disabled("Redo")
}

test "starting over lays the fragments out as they were, and can be undone" {
  tab = open_tab("/")
  expect tab.is_disabled("Start over") and tab.is_disabled("Turn the stone")
  raise(tab, [-3, 2])
  tab.click("Start over")
  expect stacked(tab) == "" and loose(tab) == "1 2 3" and tab.is_disabled("Start over")
  tab.click("Undo")
  expect reading(tab) == "Q S"
}

test "turning the whole stone makes a reel into a deer" {
  tab = open_tab("/?stone=5")
  raise(tab, [2, 4, 1, 3])
  tab.click("Turn the stone")
  expect stacked(tab) == "3 1 4 2" and reading(tab) == "D E E R"
  expect is_restored(tab) and tab.texts(css("nav .restored")) == ["5"]
}

test "the shortcuts work, even when nothing has the focus" {
  tab = open_tab("/")
  raise(tab, [2])
  tab.click(css("h1"))
  tab.press("t")
  expect reading(tab) == "C"
  tab.press("ctrl+z")
  tab.press("ctrl+z")
  tab.press("ctrl+z")
  expect stacked(tab) == ""
  tab.press("ctrl+shift+z")
  expect reading(tab) == "S"
}

test "the shortcuts work straight after choosing a stone, or reading about them" {
  tab = open_tab("/")
  tab.click("Stone 2")
  tab.press("h")
  expect hint(tab) == "Fragment 3 goes at the bottom, the other way up."

  raise(tab, [1])
  tab.click("How to play")
  tab.click("Back to the stone")
  tab.press("ctrl+z")
  expect stacked(tab) == ""
}

test "every shortcut works wherever the Tab key can put the focus" {
  set_time_limit(120s)
  tab = open_tab(each("/?stone=1", "/?{cat_query}"))
  raise(tab, [2])
  tab.focus("Stone 1")
  var stops = 0
  while not tab.is_focused("Hint") {
    before = reading(tab)
    tab.press("t")
    turned = reading(tab)
    expect turned != before
    tab.press("ctrl+z")
    expect reading(tab) == before
    tab.press("ctrl+shift+z")
    expect reading(tab) == turned
    tab.press("h")
    expect hint(tab) != ""
    tab.press("tab")
    stops += 1
  }

  // These are twelve stones, three dialogs, three controls for each fragment and three commands.
  expect stops == 27
}

test "no shortcut reaches the stone from a dialog" {
  (opener, heading) =
    each(("How to play", ".help h2"), ("Quarry", ".quarry h2"), ("Carve your own", ".workshop h2"))
  tab = open_tab("/")
  raise(tab, [2])
  tab.click(opener)
  tab.click(css(heading))
  for key in ["t", "h", "ctrl+z"] { tab.press(key) }
  tab.press("escape")
  expect reading(tab) == "S" and hint(tab) == "" and tab.is_disabled("Redo")
}

test "a key that's pressed with no stone open does nothing to the next one" {
  tab = open_tab("/?{cut_short_query}")
  tab.press("h")
  tab.click("Try a practice stone")
  expect tab.is_visible("Three Pieces") and hint(tab) == ""
}

test "undoing while a fragment is held leaves every fragment in one place" {
  tab = open_tab("/")
  raise(tab, [2, 1])
  tab.press_in("Move fragment 3", "space")
  tab.press("right")
  tab.press("ctrl+z")
  tab.press("ctrl+z")
  tab.press("space")
  expect stacked(tab) == "3" and loose(tab) == "1 2"
}

test "one stone's moves can't be undone on the next" {
  tab = open_tab("/")
  raise(tab, [2])
  tab.click("Stone 2")
  expect tab.is_disabled("Undo")
}

test "a hint lights its fragment, and stays until it has been followed" {
  tab = open_tab("/?stone=2")
  tab.click("Hint")
  expect hint(tab) == "Fragment 3 goes at the bottom, the other way up."
  expect tab.texts(css(".hinted .number")) == ["3"]
  tab.click("Turn fragment 3 over")
  expect hint(tab) == "Fragment 3 goes at the bottom."
  raise(tab, [3])
  expect hint(tab) == "" and tab.count(css(".hinted")) == 0

  tab.press("h")
  expect hint(tab) == "Fragment 2 goes on fragment 3."
  raise(tab, [2, 1])
  tab.click("Hint")
  expect hint(tab) == "Fragment 1 is in the right place, but upside down."
  tab.click("Turn fragment 1 over")
  expect is_restored(tab) and hint(tab) == "" and tab.is_disabled("Hint")
}

test "a hint notices a stone that's upside down, and a stray on top of an answer" {
  tab = open_tab("/?stone=9")
  raise(tab, [-4, -1, 5, 3])
  tab.click("Hint")
  expect hint(tab) == "The whole stone is upside down."
  tab.click("Turn the stone")
  raise(tab, [2])
  expect not is_restored(tab)
  tab.click("Hint")
  expect hint(tab) == "Take fragment 2 off."
}
