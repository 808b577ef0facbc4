import test_tabs { css, open_tab, wait }
import ./testing/player { hold_over, is_restored, raise, reading, verdict }

with test_tabs

test "the reading and the verdict follow the stone as it's raised" {
  tab = open_tab("/")
  expect tab.texts(css(".riddle")) == ["It climbs over the hill each morning. 3 letters"]
  expect reading(tab) == "" and verdict(tab) == "Nothing is standing yet."
  raise(tab, [2])
  expect reading(tab) == "S" and verdict(tab) == "Find a fragment that fits this one."
  raise(tab, [1])
  expect reading(tab) == "S U" and verdict(tab) == "The breaks fit so far."
  expect not tab.is_visible("In Irish, the sun is grian.")
  raise(tab, [3])
  expect reading(tab) == "S U N"
  expect verdict(tab) == "The breaks fit, and the word answers the clue."
  expect tab.is_visible("In Irish, the sun is grian.")
}

test "the right word isn't accepted while its joins don't fit" {
  tab = open_tab("/")
  raise(tab, [2, -1, 3])
  expect reading(tab) == "S U N" and not is_restored(tab)
  expect verdict(tab) == "That's the word, but 2 joins don't fit."
  expect tab.count(css(".misfit")) == 2

  tab.click("Turn fragment 1 over")
  expect is_restored(tab) and tab.count(css(".misfit")) == 0
}

test "strokes don't merge across the bare stone of a worn end" {
  tab = open_tab("/")
  raise(tab, [3, 2])
  expect reading(tab) == "N S" and verdict(tab) == "1 join doesn't fit."
}

test "the reading shows what a fragment would say before it's dropped" {
  tab = open_tab("/")
  raise(tab, [2])
  hold_over(tab, 1, css(".stone .sortable"), 30.0)
  expect tab.texts(css(".letters li")) == ["S", "U"]
  tab.press("escape")
  wait(1s)
  expect reading(tab) == "S"
}

test "a fragment's picture and its description change sides when it's turned" {
  tab = open_tab("/")
  raise(tab, [2])
  expect tab.is_visible("From the bottom: worn end, a gap, 4 to the right, a gap, hill break.")
  edge = tab.bounding_box(css(".stone .fragment"))
  middle = edge.x + edge.width / 2.0
  cuts = tab.bounding_box(css(".stone .cuts"))
  expect cuts.x > middle - 5.0

  tab.click("Turn fragment 2 over")
  wait(1s)
  expect reading(tab) == "C"
  expect tab.is_visible("From the bottom: dale break, a gap, 4 to the left, a gap, worn end.")
  turned_cuts = tab.bounding_box(css(".stone .cuts"))
  expect turned_cuts.x + turned_cuts.width < middle + 5.0
}

test "the help's pictures show what its captions say" {
  tab = open_tab("/")
  tab.click("How to play")
  expect tab.texts(css("figure text")) == ["F", "T", "C", "?"]
  expect tab.count(css("figure .misfit")) == 0
  tab.click("Back to the stone")
  expect tab.count(css("figure")) == 0
}

test "the page survives being used at random" {
  set_time_limit(120s)
  open_tab("/?stone=9").run_random_steps(60)
}
