// The shortcuts, and that nothing needs a mouse.
import test_tabs { css, open_tab }
import ../testing/player { hint, raise, reading, stacked }
import ../testing/samples { cat_query, cut_short_query }

with test_tabs

test "the shortcuts work, even when nothing has the focus" {
  tab = open_tab("/")
  raise(tab, [2])
  tab.click(css("h1"))
  tab.press("t")
  expect reading(tab) == "C"
  tab.press("ctrl+z")
  tab.press("ctrl+z")
  tab.press("ctrl+z")
  expect stacked(tab) == ""
  tab.press("ctrl+shift+z")
  expect reading(tab) == "S"
}

test "the shortcuts work straight after choosing a stone, or reading about them" {
  tab = open_tab("/")
  tab.click("Stone 2")
  tab.press("h")
  expect hint(tab) == "Fragment 3 goes at the bottom, the other way up."

  raise(tab, [1])
  tab.click("How to play")
  tab.click("Back to the stone")
  tab.press("ctrl+z")
  expect stacked(tab) == ""
}

test "every shortcut works wherever the Tab key can put the focus" {
  set_time_limit(120s)
  tab = open_tab(each("/?stone=1", "/?{cat_query}"))
  raise(tab, [2])
  tab.focus("Stone 1")
  var stops = 0
  while not tab.is_focused("Hint") {
    before = reading(tab)
    tab.press("t")
    turned = reading(tab)
    expect turned != before
    tab.press("ctrl+z")
    expect reading(tab) == before
    tab.press("ctrl+shift+z")
    expect reading(tab) == turned
    tab.press("h")
    expect hint(tab) != ""
    tab.press("tab")
    stops += 1
  }

  // These are twelve stones, three dialogs, three controls for each fragment and three commands.
  expect stops == 27
}

test "no shortcut reaches the stone from a dialog" {
  (opener, heading) =
    each(("How to play", ".help h2"), ("Quarry", ".quarry h2"), ("Carve your own", ".workshop h2"))
  tab = open_tab("/")
  raise(tab, [2])
  tab.click(opener)
  tab.click(css(heading))
  for key in ["t", "h", "ctrl+z"] { tab.press(key) }
  tab.press("escape")
  expect reading(tab) == "S" and hint(tab) == "" and tab.is_disabled("Redo")
}

test "a key that's pressed with no stone open does nothing to the next one" {
  tab = open_tab("/?{cut_short_query}")
  tab.press("h")
  tab.click("Try a practice stone")
  expect tab.is_visible("Three Pieces") and hint(tab) == ""
}

test "whatever has a tooltip can take the keyboard's focus" {
  tab = open_tab(each("/?stone=1", "/?{cat_query}"))
  raise(tab, [2])
  if each(none, some("How to play"), some("Quarry"), some("Carve your own")) is some(opener) {
    tab.click(opener)
  }

  expect tab.count(css("[data-tip]")) > 0
  expect tab.count(css(":is([data-tip], [title]):not(a[href], button, input, [tabindex='0'])")) == 0
}
