import test_tabs { css, open_tab, wait }
import ./testing/player { hold_over, is_restored, raise, reading, verdict }
import ./testing/ruler { is_in_window }

with test_tabs

test "the reading and the verdict follow the stone as it's raised" {
  tab = open_tab("/")
  expect tab.texts(css(".riddle")) == ["It climbs over the hill each morning. 3 letters"]
  expect reading(tab) == "" and verdict(tab) == "Nothing is standing yet."
  raise(tab, [2])
  expect reading(tab) == "S" and verdict(tab) == "Find a fragment that fits this one."
  raise(tab, [1])
  expect reading(tab) == "S U" and verdict(tab) == "The breaks fit so far."
  expect not tab.is_visible("In Irish, the sun is grian.")
  raise(tab, [3])
  expect reading(tab) == "S U N"
  expect verdict(tab) == "The breaks fit, and the word answers the clue."
  expect tab.is_visible("In Irish, the sun is grian.")
}

test "the right word isn't accepted while its joins don't fit" {
  tab = open_tab("/")
  raise(tab, [2, -1, 3])
  expect reading(tab) == "S U N" and not is_restored(tab)
  expect verdict(tab) == "That's the word, but 2 joins don't fit."
  expect tab.count(css(".misfit")) == 2

  tab.click("Turn fragment 1 over")
  expect is_restored(tab) and tab.count(css(".misfit")) == 0
}

test "strokes don't merge across the bare stone of a worn end" {
  tab = open_tab("/")
  raise(tab, [3, 2])
  expect reading(tab) == "N S" and verdict(tab) == "1 join doesn't fit."
}

test "the reading shows what a fragment would say before it's dropped" {
  tab = open_tab("/")
  raise(tab, [2])
  hold_over(tab, 1, css(".stone .sortable"), 30.0)
  expect tab.texts(css(".letters li")) == ["S", "U"]
  tab.press("escape")
  wait(1s)
  expect reading(tab) == "S"
}

test "a fragment's picture and its description change sides when it's turned" {
  tab = open_tab("/")
  raise(tab, [2])
  expect tab.is_visible("From the bottom: worn end, a gap, 4 to the right, a gap, hill break.")
  edge = tab.bounding_box(css(".stone .fragment"))
  middle = edge.x + edge.width / 2.0
  cuts = tab.bounding_box(css(".stone .cuts"))
  expect cuts.x > middle - 5.0

  tab.click("Turn fragment 2 over")
  wait(1s)
  expect reading(tab) == "C"
  expect tab.is_visible("From the bottom: dale break, a gap, 4 to the left, a gap, worn end.")
  turned_cuts = tab.bounding_box(css(".stone .cuts"))
  expect turned_cuts.x + turned_cuts.width < middle + 5.0
}

test "the chart draws each letter's strokes on the proper side, and lights those on the stone" {
  tab = open_tab("/")
  families = [
    ("b l f s n", "0", "36"), ("h d t c q", "-36", "0"), ("m g ng z r", "-33", "33"),
    ("a o u e i", "-8", "8"),
  ]
  for (names, left, right) in families {
    for at, name in names.words().list() {
      entry = "[data-letter={name}]"
      expect tab.texts(css("{entry} b")) == [name.upper_ascii()]
      expect tab.count(css("{entry} .cut")) == at + 1
      expect tab.count(css("{entry} .cut[x1='{left}'][x2='{right}']")) == at + 1
    }
  }

  expect tab.count(css(".lit")) == 0
  raise(tab, [-2, 1])
  expect tab.texts(css(".lit b")) == ["C", "U"]
}

// These are the names in Unicode's Ogham block, with their accents.
test "the chart names each letter in Irish, with no need for a mouse" {
  tab = open_tab("/")
  names = "beith luis fearn sail nion uath dair tinne coll ceirt muin gort ngéadal straif ruis "
    + "ailm onn úr eadhadh iodhadh"
  for at, letter in "b l f s n h d t c q m g ng z r a o u e i".words().list() {
    expect tab.has_text(css("[data-letter={letter}]"), names.words().list()[at])
  }
}

test "the help's pictures show what its captions say" {
  tab = open_tab("/")
  tab.click("How to play")
  expect tab.texts(css("figure text")) == ["F", "T", "C", "?"]
  expect tab.count(css("figure .misfit")) == 0
  tab.click("Back to the stone")
  expect tab.count(css("figure")) == 0
}

test "the tallest stone stays on the page and clear of the loose fragments, at any size" {
  set_time_limit(120s)
  (width, height) =
    each((340, 640), (390, 800), (700, 1100), (1100, 680), (1100, 1200), (1920, 1080))
  tab = open_tab("/?stone=12")
  tab.resize(width, height)
  raise(tab, [1, 2, 3, 4, 5, 6])
  wait(1s)
  expect not tab.overflows_horizontally(css("html"))

  tray = tab.bounding_box(css(".tray"))
  field = tab.bounding_box(css(".field"))
  for box in tab.bounding_boxes(css(".stone :is(.fragment, .bracket, .buttons)")) {
    expect not box.overlaps(tray) and box.y >= field.y
  }
}

test "on a phone, the way on is in the window as soon as the stone is restored" {
  tab = open_tab("/")
  tab.resize(390, 700)
  raise(tab, [2, 1, 3])
  expect is_in_window(tab.bounding_box("Next stone"), 390, 700)
}

test "the page survives being used at random" {
  set_time_limit(120s)
  open_tab("/?stone=9").run_random_steps(60)
}
