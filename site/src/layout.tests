// These measure the page in windows of several sizes.
import test_tabs { BrowserTab, css, open_tab, wait }
import ./rules/gift { Gift }
import ./testing/player { is_restored, open_phone, raise, reading, stacked, verdict }
import ./testing/ruler {
  expect_all_in_view, expect_apart, expect_hint_in_view, expect_labels_apart, is_in_window,
  is_within_sides, windows,
}
import ./testing/samples {
  gift_query, moves_for, moves_for_stone, quarry_stone, tallest_close_word, tallest_spaced_word,
  widest_clue, widest_moves, widest_word,
}

with test_tabs

test "on a small phone, the chart's slanting letters line up with the others" {
  tab = open_tab("/")
  tab.resize(340, 640)
  tab.click("Chart")
  wait(1s)
  n = tab.bounding_box(css(".sheet [data-letter=n]"))
  r = tab.bounding_box(css(".sheet [data-letter=r]"))
  expect (r.x - n.x).abs() < 1.0 and (r.width - n.width).abs() < 1.0
}

test "at any width, all that's in a panel stays clear of its sides" {
  set_time_limit(120s)
  tab = open_tab("/?{gift_query(tallest_spaced_word, clue: widest_clue)}")
  raise(tab, [1, 2, 3, 4, 5, 6, 7])
  wait(1s)
  for (width, height) in windows {
    tab.resize(width, height)
    expect not tab.overflows_horizontally(css("html"))
    chart = if width < 700 { ".sheet" } else { ".chart" }
    if width < 700 { tab.click("Chart") }
    wait(1s)
    for panel in [".clue", ".desk", chart] {
      outer = tab.bounding_box(css(panel))
      expect tab.bounding_boxes(css("{panel} *")).all(box => is_within_sides(box, outer, 8.0))
    }

    entries = tab.bounding_boxes(css("{chart} .entry"))
    for part in ["svg", "b", "i"] {
      for at, box in tab.bounding_boxes(css("{chart} .entry > {part}")) {
        expect is_within_sides(box, entries[at], -0.5)
      }
    }

    // Squeezing a letter's picture until it can't be read is no way to make it fit.
    expect tab.bounding_boxes(css("{chart} .entry > svg")).all(box => box.width >= 22.0)
    if width < 700 { tab.click("Close") }
  }
}

test "on a phone, a hint doesn't hide the top of a tall stone" {
  tab = open_tab("/?{gift_query(tallest_spaced_word)}")
  tab.resize(390, 800)
  raise(tab, [1, 2, 3, 4, 5, 6, 7])
  tab.click("Hint")
  wait(1s)
  hint = tab.bounding_box(css(".hint p"))
  expect tab.bounding_boxes(css(".stone .cut")).count(cut => cut.overlaps(hint)) == 0
}

// The first stone gets the longest hint that there is, and the second has the longest clue above
// it.
test "at any size, however the page is scrolled, a hint that's asked for is in the window" {
  set_time_limit(5m)
  tab = open_tab("/?{each("stone=12", gift_query(tallest_spaced_word, clue: widest_clue))}")
  tab.set_frame_rate(10)
  raise(tab, [-6, 2])
  for (width, height) in windows[..] + [(568, 260), (667, 375), (844, 340), (1280, 400)] {
    tab.resize(width, height)
    for scroll in [5000.0, -5000.0] {
      tab.scroll_by(css(".page"), 0.0, scroll)
      wait(1s)
      tab.press("h")
      expect_hint_in_view(tab, width, height)
    }

    tab.click("Hint")
    expect_hint_in_view(tab, width, height)
  }
}

// These are the tallest stones, stacked so that bad joins hold them up. The first gets the longest
// hint that there is.
test "at any size, nothing lies over a stroke, a label or a fragment's buttons" {
  set_time_limit(120s)
  (query, moves) = each(
    ("stone=12", [-6, 2, 1, 4, 3, 5, 7]),
    ("stone=11", [1, 2, 3, 4, 5, 6, 7]),
    ("quarry=hard-488", [1, 2, 3, 4, 5, 6, 7]),
    (gift_query(tallest_spaced_word), [1, 2, 3, 4, 5, 6, 7]),
    (gift_query(tallest_close_word), [1, 2, 3, 4, 5, 6, 7]),
  )

  tab = open_tab("/?{query}")
  raise(tab, moves)
  tab.click("Hint")
  for (width, height) in windows {
    tab.resize(width, height)
    wait(1s)
    others = tab.bounding_boxes(css("header, .panel, .toolbar, .hint p"))
    for box in tab.bounding_boxes(css(".stone :is(.cut, .bracket text, .buttons)")) {
      expect others.filter(other => other.overlaps(box)) == []
    }
  }
}

// The second stone is drawn as wide as any, and has the widest label, M, in the outer column.
test "at any size, the labels of short letters touch neither each other nor the tray" {
  set_time_limit(120s)
  (query, moves, letters) =
    each(("stone=11", [-6, -4, 2], "S A B H O"), ("quarry=easy-96", [4, -2], "A B M A"))

  tab = open_tab("/?{query}")
  raise(tab, moves)
  expect reading(tab) == letters
  for (width, height) in windows[..] + [(390, 700), (1280, 1200)] {
    tab.resize(width, height)
    wait(1s)
    expect_labels_apart(tab)
    tray = tab.bounding_box(css(".tray"))
    expect tab.bounding_boxes(css(".stone .bracket text")).all(label => not label.overlaps(tray))
  }
}

test "on a phone, the reading and the buttons are in view, and the chart is one tap away" {
  tab = open_phone("stone=11")
  raise(tab, [-6, -4, 2])
  expect reading(tab) == "S A B H O" and verdict(tab) == "The breaks fit so far."
  expect_all_in_view(tab)

  tab.tap("Chart")
  wait(1s)
  entries = tab.bounding_boxes(css(".sheet .entry"))
  expect entries.size == 20 and entries.all(entry => is_in_window(entry, 390, 700))
  expect tab.texts(css(".sheet .lit b")) == ["B", "S", "H", "A", "O"]
  expect not tab.bounding_box(css(".sheet")).overlaps(tab.bounding_box(css(".toolbar")))
  tab.tap("Close")
  expect tab.count(css(".sheet")) == 0 and stacked(tab) == "6 4 2" and reading(tab) == "S A B H O"
}

// Hard 488 is as tall as any quarry stone, and can show the most letters. The gifts are the tallest
// that are spaced and close, and have the longest clue there can be.
test "they stay in view on every kind of stone, with all its fragments stacked and a hint" {
  set_time_limit(120s)
  gifts = [tallest_spaced_word, tallest_close_word].map(word => gift_query(word, clue: widest_clue))
  tab = open_phone(each("stone=12", "quarry=hard-37", "quarry=hard-488", gifts[0], gifts[1]))
  expect_all_in_view(tab)
  raise(tab, [1, 2, 3, 4, 5, 6, 7])
  tab.click("Hint")
  expect_all_in_view(tab)
  expect_labels_apart(tab)
}

test "and when the stone is restored, along with the way on" {
  set_time_limit(120s)
  (query, moves) = each(
    ("stone=9", moves_for_stone(9)),
    ("quarry=easy-1", moves_for(quarry_stone("easy-1"))),
    ("quarry=hard-488", moves_for(quarry_stone("hard-488"))),
  )

  tab = open_phone(query)
  raise(tab, moves)
  expect is_restored(tab) and tab.is_visible("Next stone")
  expect_all_in_view(tab)
}

test "a restored stone of ten letters is all in view too, with its labels apart" {
  set_time_limit(120s)
  gift = Gift("salamander", "It looks like a lizard.")
  tab = open_phone("gift={gift.code()}")
  raise(tab, moves_for(gift.puzzle()))
  expect reading(tab) == "S A L A M A N D E R" and is_restored(tab)
  expect verdict(tab) == "The breaks fit, and the word answers the clue."
  expect_all_in_view(tab)
  expect_labels_apart(tab)
}

test "a very long reading stays in its panel, and doesn't move the stone" {
  set_time_limit(120s)
  tab = open_phone(gift_query(widest_word))
  field = tab.bounding_box(css(".field"))
  raise(tab, widest_moves)
  expect reading(tab) == "NG F G G H NG M L NG NG M NG T NG M"
  expect_all_in_view(tab)
  expect tab.bounding_box(css(".field")) == field
  for (width, height) in windows {
    tab.resize(width, height)
    wait(1s)
    desk = tab.bounding_box(css(".desk"))
    expect tab.bounding_boxes(css(".letters li")).all(box => is_within_sides(box, desk, 8.0))
  }
}

test "a long verdict stays in view, and doesn't move the stone" {
  tab = open_phone("stone=8")
  field = tab.bounding_box(css(".field"))
  raise(tab, [-5, -1, 3])
  expect verdict(tab)
    == "1 join doesn't fit. A group of 6 strokes is unreadable. No letter has more than five."
  expect_all_in_view(tab)
  expect tab.bounding_box(css(".field")) == field
}

// The notice says so from inside the window, and covers nothing that matches.
fn expect_notice_clear_of(tab: BrowserTab, selector: Str, width: Int, height: Int) {
  wait(1s)
  expect tab.is_visible("Your changes couldn't be saved on this device.")
  notice = tab.bounding_box(css("#notices"))
  expect is_in_window(notice, width, height)
  expect tab.bounding_boxes(css(selector)).filter(box => box.overlaps(notice)) == []

  // Nor does it lengthen the page, which could then scroll and move the stone.
  expect tab.bounding_box(css("html")) == tab.bounding_box(css(".page"))
}

test "on a phone that can't save, the notice hides neither the reading nor the way on" {
  tab = open_phone("stone=1")
  tab.set_storage_full(true)
  raise(tab, [2])
  tab.tap("Hint")
  expect tab.is_visible("Fragment 1 goes on fragment 2.") and reading(tab) == "S"
  expect_notice_clear_of(tab, ".hint p, .desk, .toolbar", 390, 700)
  expect_all_in_view(tab)

  raise(tab, [1, 3])
  expect reading(tab) == "S U N" and tab.is_visible("Next stone")
  expect verdict(tab) == "The breaks fit, and the word answers the clue."
  expect_notice_clear_of(tab, ".desk, .toolbar, .onward", 390, 700)
  expect_all_in_view(tab)
}

test "at any size, the notice covers no control and nothing that the game says" {
  set_time_limit(5m)
  moves = moves_for(quarry_stone("easy-1"))
  is_finished = each(false, true)
  tab = open_tab("/?quarry=easy-1")
  tab.set_frame_rate(10)
  tab.set_storage_full(true)
  raise(tab, if is_finished { moves[..] } else { moves[..2] })
  for (width, height) in windows[..] + [(360, 700), (667, 375), (844, 340), (1366, 650)] {
    tab.resize(width, height)
    if not is_finished {
      tab.scroll_by(css(".page"), 0.0, 5000.0)
      wait(1s)
      tab.press("h")
      expect_hint_in_view(tab, width, height)
    }

    tab.scroll_by(css(".page"), 0.0, -5000.0)
    needed = ".page :is(a, button, .panel, .fragment, .hint p):not(#notices *)"
    expect_notice_clear_of(tab, needed, width, height)
  }
}

// A close word can have short letters side by side, and so a second column of labels.
test "the preview's labels stay inside it, and apart" {
  set_time_limit(120s)
  tab = open_tab("/")
  tab.click("Carve your own")
  for word in ["amamamama", "salamander", tallest_close_word] {
    tab.type("Word", word)
    for (width, height) in [(320, 568), (390, 700), (1280, 800)] {
      tab.resize(width, height)
      wait(1s)
      preview = tab.bounding_box(css(".preview"))
      labels = tab.bounding_boxes(css(".preview text"))
      expect labels.size == word.size
      expect labels.all(label => is_within_sides(label, preview, 0.0) and label.y >= preview.y)
      expect_apart(labels)
    }
  }
}
