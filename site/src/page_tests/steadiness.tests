// The stone stays where it is, whatever it reads.
import test_tabs { BrowserTab, css, open_tab, wait }
import ../testing/player { hold_over, open_phone, open_window, raise, reading, stacked, verdict }
import ../testing/ruler { expect_all_in_view, foot, is_within_sides, windows }
import ../testing/samples {
  gift_query, moves_for_stone, tallest_spaced_word, widest_clue, widest_moves, widest_word,
}

with test_tabs

fn letters(tab: BrowserTab) -> Text { tab.texts(css(".letters li")).join(" ") }

test "on a laptop, the stone is still under a held fragment, which lands as the reading showed" {
  set_time_limit(5m)
  (width, height) = each((1366, 650), (1280, 720), (1536, 730))
  tab = open_window("stone=12", width, height)
  tab.set_frame_rate(10)
  raise(tab, [1, 2, 3, 4, 5])
  wait(1s)
  at_rest = foot(tab)
  field = tab.bounding_box(css(".field"))
  top = tab.bounding_boxes(css(".stone .fragment"))[0].y
  x = at_rest.x + at_rest.width / 2.0 - field.x
  var y = at_rest.y + at_rest.height, readings = Set<Text>()
  while y > top - 24.0 {
    hold_over(tab, 6, css(".field"), y - field.y)
    tab.point_at(css(".field"), x, y - field.y)
    wait(1s)
    showing = letters(tab)
    for nudge in [1.0, 2.0, 3.0] {
      tab.point_at(css(".field"), x + nudge, y - field.y)
      expect foot(tab) == at_rest and letters(tab) == showing
    }

    tab.pointer_up()
    wait(600ms)
    expect foot(tab) == at_rest and reading(tab) == showing
    readings.add(showing)
    tab.press("ctrl+z")
    wait(600ms)
    expect stacked(tab) == "1 2 3 4 5"
    y -= 24.0
  }

  // The fragment has been in each of its six places.
  expect readings.size == 6
}

test "turning a fragment over doesn't move those under it" {
  tab = open_window("stone=12", 1366, 650)
  raise(tab, [1, 2, 3, 4, 5, 6])
  wait(1s)
  expect reading(tab) == "U M U A D O G O M"
  under = tab.bounding_boxes(css(".stone .fragment"))[2..]
  tab.click("Turn fragment 5 over")
  wait(1s)
  expect reading(tab) == "U M U A D G E M"
  expect tab.bounding_boxes(css(".stone .fragment"))[2..] == under
}

fn middle_of_foot(tab: BrowserTab) -> (F64, F64) {
  box = foot(tab)
  ((box.x + box.width / 2.0).round(), (box.y + box.height).round())
}

// These end in the widest reading under the longest clue, a long verdict, and the way on. Moves are
// made by Undo and Redo, whose keys don't scroll the page.
test "at any size, however the page is scrolled, no reading or verdict moves the stone's foot" {
  set_time_limit(5m)
  (query, moves) = each(
    (gift_query(widest_word), widest_moves[..]),
    (gift_query(tallest_spaced_word, clue: widest_clue), [1, 2, 3, 4, 5, 6, 7][..]),
    ("stone=8", [-5, -1, 3][..]),
    ("stone=9", moves_for_stone(9)[..]),
  )

  tab = open_window(query, 1280, 800)
  tab.set_frame_rate(10)
  raise(tab, moves)
  steps = moves.size + moves.count(number => number < 0)
  for (width, height) in [
    (240, 800), (280, 650), (390, 700), (667, 375), (700, 900), (844, 390), (1099, 700),
    (1100, 500), (1366, 650), (1536, 730),
  ] {
    tab.resize(width, height)
    for (key, scroll) in [("ctrl+z", 5000.0), ("ctrl+shift+z", -300.0)] {
      tab.scroll_by(css(".page"), 0.0, scroll)
      wait(1s)
      at_rest = middle_of_foot(tab)
      for _ in 0..steps {
        tab.press(key)
        expect (width, height, middle_of_foot(tab)) == (width, height, at_rest)
      }
    }
  }
}

// Moves the pointer to a point of the window, and returns the reading that then shows.
fn reading_at(tab: BrowserTab, x: F64, y: F64) -> Text {
  tab.point_at(css(".page"), x, y)
  wait(100ms)
  letters(tab)
}

// A flicker can hide in one pixel's height, so this creeps up on each place where a reading begins.
test "a fragment that's held just between two places keeps to one of them" {
  set_time_limit(5m)
  (width, height, held, joins) = each((1366, 650, 6, 5), (1280, 720, 4, 4))
  tab = open_window("stone=12", width, height)
  tab.set_frame_rate(10)
  raise(tab, [1, 2, 3, 4, 5])
  wait(1s)
  (x, ground) = middle_of_foot(tab)
  hold_over(tab, held, css(".page"), ground)
  var y = ground
  for _ in 0..joins {
    below = reading_at(tab, x, y)
    while reading_at(tab, x, y - 8.0) == below { y -= 8.0 }
    expect reading_at(tab, x, y + 4.0) == below
    while reading_at(tab, x, y) == below { y -= 1.0 }
    above = letters(tab)
    for nudge in [1.0, 2.0, 3.0] { expect reading_at(tab, x + nudge, y) == above }
  }
}

// A gap is as tall as the fragment was where it was picked up, so it may not fit the other list.
test "the gap for a dragged fragment doesn't move the foot, over a full tray or a tall stone" {
  set_time_limit(5m)
  (stone, moves, held, list) =
    each((1, [2][..], 2, ".tray"), (11, [1, 2, 3, 4, 5, 6][..], 7, ".stone"))
  tab = open_tab("/?stone={stone}")
  raise(tab, moves)
  for (width, height) in [(390, 700), (1099, 900), (1366, 650)] {
    tab.resize(width, height)
    wait(1s)
    (at_rest, page) = (foot(tab), tab.bounding_box(css(".page")))
    tab.point_at("Move fragment {held}", 30.0, 15.0)
    tab.pointer_down()
    tab.point_at(css(list), 60.0, 200.0)
    wait(1s)
    expect tab.count(css("{list} .sortable-gap")) == 1
    expect foot(tab) == at_rest and tab.bounding_box(css(".page")) == page
    tab.press("escape")
    tab.pointer_up()
  }
}

test "a very long reading stays in its panel, and doesn't move the stone" {
  set_time_limit(120s)
  tab = open_phone(gift_query(widest_word))
  field = tab.bounding_box(css(".field"))
  raise(tab, widest_moves)
  expect reading(tab) == "NG F G G H NG M L NG NG M NG T NG M"
  expect_all_in_view(tab)
  expect tab.bounding_box(css(".field")) == field
  for (width, height) in windows {
    tab.resize(width, height)
    wait(1s)
    desk = tab.bounding_box(css(".desk"))
    expect tab.bounding_boxes(css(".letters li")).all(box => is_within_sides(box, desk, 8.0))
  }
}

test "a long verdict stays in view, and doesn't move the stone" {
  tab = open_phone("stone=8")
  field = tab.bounding_box(css(".field"))
  raise(tab, [-5, -1, 3])
  expect verdict(tab)
    == "1 join doesn't fit. A group of 6 strokes is unreadable. No letter has more than five."
  expect_all_in_view(tab)
  expect tab.bounding_box(css(".field")) == field
}
