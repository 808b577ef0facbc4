// What the stone reads, and the verdict on it.
import test_tabs { css, open_tab, wait }
import ../testing/player { hold_over, is_restored, loose, raise, reading, verdict }

with test_tabs

test "the reading and the verdict follow the stone as it's raised" {
  tab = open_tab("/")
  expect tab.texts(css(".riddle")) == ["It climbs over the hill each morning. 3 letters"]
  expect reading(tab) == "" and verdict(tab) == "Nothing is standing yet."
  raise(tab, [2])
  expect reading(tab) == "S" and verdict(tab) == "Find a fragment that fits this one."
  raise(tab, [1])
  expect reading(tab) == "S U" and verdict(tab) == "The breaks fit so far."
  expect not tab.is_visible("In Irish, the sun is grian.")
  raise(tab, [3])
  expect reading(tab) == "S U N"
  expect verdict(tab) == "The breaks fit, and the word answers the clue."
  expect tab.is_visible("In Irish, the sun is grian.")
}

test "the reading shows what a fragment would say before it's dropped" {
  tab = open_tab("/")
  raise(tab, [2])
  hold_over(tab, 1, css(".stone .sortable"), 30.0)
  expect tab.texts(css(".letters li")) == ["S", "U"]
  tab.press("escape")
  wait(1s)
  expect reading(tab) == "S"
}

test "the right word isn't accepted while its joins don't fit" {
  tab = open_tab("/")
  raise(tab, [2, -1, 3])
  expect reading(tab) == "S U N" and not is_restored(tab)
  expect verdict(tab) == "That's the word, but 2 joins don't fit."
  expect tab.count(css(".misfit")) == 2

  tab.click("Turn fragment 1 over")
  expect is_restored(tab) and tab.count(css(".misfit")) == 0
}

test "strokes don't merge across the bare stone of a worn end" {
  tab = open_tab("/")
  raise(tab, [3, 2])
  expect reading(tab) == "N S" and verdict(tab) == "1 join doesn't fit."
}

test "six notches that meet at a good join are unreadable, and aren't taken for E and O" {
  tab = open_tab("/?stone=8")
  raise(tab, [-5, -1])
  expect reading(tab) == "H ? L" and tab.texts(css(".letters .unreadable")) == ["?"]
  expect tab.texts(css(".bracket.unreadable text")) == ["?"]
  expect tab.texts(css(".lit b")) == ["L", "H"]
  expect verdict(tab) == "A group of 6 strokes is unreadable. No letter has more than five."
}

test "a whole stone that's upside down isn't accepted" {
  tab = open_tab("/?stone=5")
  raise(tab, [2, 4, 1, 3])
  expect reading(tab) == "R E E L" and not is_restored(tab)
  expect verdict(tab) == "The stone is whole, but that doesn't answer the clue."
}

test "either of a clue's two answers is accepted, with a fragment left over or not" {
  tab = open_tab("/?stone=9")
  raise(tab, [-3, -5, 1, 4])
  expect reading(tab) == "B O A R" and loose(tab) == "2" and is_restored(tab)
  expect tab.is_visible("It has another answer, too.")

  for number in [4, 1, 5] { tab.click("Take fragment {number} off") }
  raise(tab, [-2, 5, 1, 4])
  expect reading(tab) == "B E A R" and is_restored(tab)
  expect not tab.is_visible("It has another answer, too.")
}
