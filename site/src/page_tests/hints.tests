// What a hint says, and where it shows. What it costs in the quarry is in quarry.tests.
import test_tabs { css, open_tab, wait }
import ../testing/player {
  counts, follow_hints, hint, is_restored, loose, open_window, raise, reading, restore, stacked,
}
import ../testing/ruler { expect_hint_in_view, windows }
import ../testing/samples { gift_query, tallest_spaced_word, widest_clue }

with test_tabs

test "a hint lights its fragment, and stays until it has been followed" {
  tab = open_tab("/?stone=2")
  tab.click("Hint")
  expect hint(tab) == "Fragment 3 goes at the bottom, the other way up."
  expect tab.texts(css(".hinted .number")) == ["3"]
  tab.click("Turn fragment 3 over")
  expect hint(tab) == "Fragment 3 goes at the bottom."
  raise(tab, [3])
  expect hint(tab) == "" and tab.count(css(".hinted")) == 0

  tab.press("h")
  expect hint(tab) == "Fragment 2 goes on fragment 3."
  raise(tab, [2, 1])
  tab.click("Hint")
  expect hint(tab) == "Fragment 1 is in the right place, but upside down."
  tab.click("Turn fragment 1 over")
  expect is_restored(tab) and hint(tab) == "" and tab.is_disabled("Hint")
}

test "a hint follows the moves that another tab makes, and doesn't show there" {
  (one, other) = (open_tab("/?stone=2"), open_tab("/?stone=2"))
  one.click("Hint")
  expect hint(one) == "Fragment 3 goes at the bottom, the other way up."
  other.click("Turn fragment 3 over")
  expect hint(one) == "Fragment 3 goes at the bottom." and hint(other) == ""
  raise(other, [3])
  expect reading(one) == "B O" and hint(one) == ""
}

test "a hint notices a stone that's upside down, and a stray on top of an answer" {
  tab = open_tab("/?stone=9")
  raise(tab, [-4, -1, 5, 3])
  tab.click("Hint")
  expect hint(tab) == "The whole stone is upside down."
  tab.click("Turn the stone")
  raise(tab, [2])
  expect not is_restored(tab)
  tab.click("Hint")
  expect hint(tab) == "Take fragment 2 off."
}

test "with all of a hard stone stacked, the hints restore it and leave its strays in the tray" {
  set_time_limit(120s)
  tab = open_tab("/?quarry=hard-37")
  raise(tab, [1, 2, 3, 4, 5, 6, 7])
  expect not is_restored(tab)
  follow_hints(tab)
  expect reading(tab) == "C H E E T A H" and is_restored(tab)
  expect stacked(tab) == "1 6 4 7 3" and loose(tab) == "5 2"
}

test "on a phone, a hint doesn't hide the top of a tall stone" {
  tab = open_tab("/?{gift_query(tallest_spaced_word)}")
  tab.resize(390, 800)
  raise(tab, [1, 2, 3, 4, 5, 6, 7])
  tab.click("Hint")
  wait(1s)
  hint = tab.bounding_box(css(".hint p"))
  expect tab.bounding_boxes(css(".stone .cut")).count(cut => cut.overlaps(hint)) == 0
}

// The first stone gets the longest hint that there is, and the second has the longest clue above
// it.
test "at any size, however the page is scrolled, a hint that's asked for is in the window" {
  set_time_limit(5m)
  tab = open_tab("/?{each("stone=12", gift_query(tallest_spaced_word, clue: widest_clue))}")
  tab.set_frame_rate(10)
  raise(tab, [-6, 2])
  for (width, height) in windows[..] + [(568, 260), (667, 375), (844, 340), (1280, 400)] {
    tab.resize(width, height)
    for scroll in [5000.0, -5000.0] {
      tab.scroll_by(css(".page"), 0.0, scroll)
      wait(1s)
      tab.press("h")
      expect_hint_in_view(tab, width, height)
    }

    tab.click("Hint")
    expect_hint_in_view(tab, width, height)
  }
}

test "on a phone held sideways, the hint that costs unaided is in the window" {
  set_time_limit(120s)
  (width, height) = each((844, 340), (844, 390), (932, 430))
  tab = open_window("quarry=easy-1", width, height)
  button = tab.bounding_box("Hint")
  tab.scroll_by(css(".page"), 0.0, button.y + button.height - F64(height))
  wait(1s)
  tab.tap("Hint")
  expect hint(tab) == "Fragment 1 goes at the bottom."
  expect_hint_in_view(tab, width, height)
  for scroll in [-5000.0, 5000.0] {
    tab.scroll_by(css(".page"), 0.0, scroll)
    wait(1s)
    tab.press("h")
    expect_hint_in_view(tab, width, height)
  }

  restore(tab, "easy-1")
  expect counts(tab) == "1/0 0/0 0/0"
}
