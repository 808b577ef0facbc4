// The page fits windows of many sizes, and nothing in it covers anything else.
import test_tabs { css, open_tab, wait }
import ../rules/gift { Gift }
import ../testing/player { is_restored, open_phone, raise, reading, stacked, verdict }
import ../testing/ruler {
  expect_all_in_view, expect_labels_apart, is_in_window, is_within_sides, windows,
}
import ../testing/samples {
  gift_query, moves_for, moves_for_stone, quarry_stone, tallest_close_word, tallest_spaced_word,
  widest_clue,
}

with test_tabs

test "at any width, all that's in a panel stays clear of its sides" {
  set_time_limit(120s)
  tab = open_tab("/?{gift_query(tallest_spaced_word, clue: widest_clue)}")
  raise(tab, [1, 2, 3, 4, 5, 6, 7])
  wait(1s)
  for (width, height) in windows {
    tab.resize(width, height)
    expect not tab.overflows_horizontally(css("html"))
    chart = if width < 700 { ".sheet" } else { ".chart" }
    if width < 700 { tab.click("Chart") }
    wait(1s)
    for panel in [".clue", ".desk", chart] {
      outer = tab.bounding_box(css(panel))
      expect tab.bounding_boxes(css("{panel} *")).all(box => is_within_sides(box, outer, 8.0))
    }

    entries = tab.bounding_boxes(css("{chart} .entry"))
    for part in ["svg", "b", "i"] {
      for at, box in tab.bounding_boxes(css("{chart} .entry > {part}")) {
        expect is_within_sides(box, entries[at], -0.5)
      }
    }

    // Squeezing a letter's picture until it can't be read is no way to make it fit.
    expect tab.bounding_boxes(css("{chart} .entry > svg")).all(box => box.width >= 22.0)
    if width < 700 { tab.click("Close") }
  }
}

test "the tallest stone stays on the page and clear of the loose fragments, at any size" {
  set_time_limit(120s)
  (width, height) =
    each((340, 640), (390, 800), (700, 1100), (1100, 680), (1100, 1200), (1920, 1080))
  tab = open_tab("/?stone=12")
  tab.resize(width, height)
  raise(tab, [1, 2, 3, 4, 5, 6])
  wait(1s)
  expect not tab.overflows_horizontally(css("html"))

  tray = tab.bounding_box(css(".tray"))
  field = tab.bounding_box(css(".field"))
  for box in tab.bounding_boxes(css(".stone :is(.fragment, .bracket, .buttons)")) {
    expect not box.overlaps(tray) and box.y >= field.y
  }
}

// These are the tallest stones, stacked so that bad joins hold them up. The first gets the longest
// hint that there is.
test "at any size, nothing lies over a stroke, a label or a fragment's buttons" {
  set_time_limit(120s)
  (query, moves) = each(
    ("stone=12", [-6, 2, 1, 4, 3, 5, 7]),
    ("stone=11", [1, 2, 3, 4, 5, 6, 7]),
    ("quarry=hard-488", [1, 2, 3, 4, 5, 6, 7]),
    (gift_query(tallest_spaced_word), [1, 2, 3, 4, 5, 6, 7]),
    (gift_query(tallest_close_word), [1, 2, 3, 4, 5, 6, 7]),
  )

  tab = open_tab("/?{query}")
  raise(tab, moves)
  tab.click("Hint")
  for (width, height) in windows {
    tab.resize(width, height)
    wait(1s)
    others = tab.bounding_boxes(css("header, .panel, .toolbar, .hint p"))
    for box in tab.bounding_boxes(css(".stone :is(.cut, .bracket text, .buttons)")) {
      expect others.filter(other => other.overlaps(box)) == []
    }
  }
}

// The second stone is drawn as wide as any, and has the widest label, M, in the outer column.
test "at any size, the labels of short letters touch neither each other nor the tray" {
  set_time_limit(120s)
  (query, moves, letters) =
    each(("stone=11", [-6, -4, 2], "S A B H O"), ("quarry=easy-96", [4, -2], "A B M A"))

  tab = open_tab("/?{query}")
  raise(tab, moves)
  expect reading(tab) == letters
  for (width, height) in windows[..] + [(390, 700), (1280, 1200)] {
    tab.resize(width, height)
    wait(1s)
    expect_labels_apart(tab)
    tray = tab.bounding_box(css(".tray"))
    expect tab.bounding_boxes(css(".stone .bracket text")).all(label => not label.overlaps(tray))
  }
}

test "on a phone, the reading and the buttons are in view, and the chart is one tap away" {
  tab = open_phone("stone=11")
  raise(tab, [-6, -4, 2])
  expect reading(tab) == "S A B H O" and verdict(tab) == "The breaks fit so far."
  expect_all_in_view(tab)

  tab.tap("Chart")
  wait(1s)
  entries = tab.bounding_boxes(css(".sheet .entry"))
  expect entries.size == 20 and entries.all(entry => is_in_window(entry, 390, 700))
  expect tab.texts(css(".sheet .lit b")) == ["B", "S", "H", "A", "O"]
  expect not tab.bounding_box(css(".sheet")).overlaps(tab.bounding_box(css(".toolbar")))
  tab.tap("Close")
  expect tab.count(css(".sheet")) == 0 and stacked(tab) == "6 4 2" and reading(tab) == "S A B H O"
}

// Hard 488 is as tall as any quarry stone, and can show the most letters. The gifts are the tallest
// that are spaced and close, and have the longest clue there can be.
test "on a phone, the whole game is in view on every kind of stone, fully stacked and with a hint" {
  set_time_limit(120s)
  gifts = [tallest_spaced_word, tallest_close_word].map(word => gift_query(word, clue: widest_clue))
  tab = open_phone(each("stone=12", "quarry=hard-37", "quarry=hard-488", gifts[0], gifts[1]))
  expect_all_in_view(tab)
  raise(tab, [1, 2, 3, 4, 5, 6, 7])
  tab.click("Hint")
  expect_all_in_view(tab)
  expect_labels_apart(tab)
}

test "on a phone, the way on is in the window as soon as the stone is restored" {
  tab = open_tab("/")
  tab.resize(390, 700)
  raise(tab, [2, 1, 3])
  expect is_in_window(tab.bounding_box("Next stone"), 390, 700)
}

test "on a phone, the whole game and the way on are in view once a stone is restored" {
  set_time_limit(120s)
  (query, moves) = each(
    ("stone=9", moves_for_stone(9)),
    ("quarry=easy-1", moves_for(quarry_stone("easy-1"))),
    ("quarry=hard-488", moves_for(quarry_stone("hard-488"))),
  )

  tab = open_phone(query)
  raise(tab, moves)
  expect is_restored(tab) and tab.is_visible("Next stone")
  expect_all_in_view(tab)
}

test "on a phone, a restored stone of ten letters is all in view, with its labels apart" {
  set_time_limit(120s)
  gift = Gift("salamander", "It looks like a lizard.")
  tab = open_phone("gift={gift.code()}")
  raise(tab, moves_for(gift.puzzle()))
  expect reading(tab) == "S A L A M A N D E R" and is_restored(tab)
  expect verdict(tab) == "The breaks fit, and the word answers the clue."
  expect_all_in_view(tab)
  expect_labels_apart(tab)
}
