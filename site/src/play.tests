import test_tabs { css, open_tab }
import ./testing/player { hint, is_restored, raise }

with test_tabs

test "a hint lights its fragment, and stays until it has been followed" {
  tab = open_tab("/?stone=2")
  tab.click("Hint")
  expect hint(tab) == "Fragment 3 goes at the bottom, the other way up."
  expect tab.texts(css(".hinted .number")) == ["3"]
  tab.click("Turn fragment 3 over")
  expect hint(tab) == "Fragment 3 goes at the bottom."
  raise(tab, [3])
  expect hint(tab) == "" and tab.count(css(".hinted")) == 0

  tab.press("h")
  expect hint(tab) == "Fragment 2 goes on fragment 3."
  raise(tab, [2, 1])
  tab.click("Hint")
  expect hint(tab) == "Fragment 1 is in the right place, but upside down."
  tab.click("Turn fragment 1 over")
  expect is_restored(tab) and hint(tab) == "" and tab.is_disabled("Hint")
}

test "a hint notices a stone that's upside down, and a stray on top of an answer" {
  tab = open_tab("/?stone=9")
  raise(tab, [-4, -1, 5, 3])
  tab.click("Hint")
  expect hint(tab) == "The whole stone is upside down."
  tab.click("Turn the stone")
  raise(tab, [2])
  expect not is_restored(tab)
  tab.click("Hint")
  expect hint(tab) == "Take fragment 2 off."
}
