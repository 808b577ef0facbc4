// The notice that the browser couldn't save.
import test_tabs { BrowserTab, css, open_tab, wait }
import ../testing/player { open_phone, raise, reading, verdict }
import ../testing/ruler { expect_all_in_view, expect_hint_in_view, is_in_window, windows }
import ../testing/samples { moves_for, quarry_stone }

with test_tabs

const notice_words = "Your changes couldn't be saved on this device."

// The notice says so from inside the window, and covers nothing that matches.
fn expect_notice_clear_of(tab: BrowserTab, selector: Str, width: Int, height: Int) {
  wait(1s)
  expect tab.is_visible(notice_words)
  notice = tab.bounding_box(css("#notices"))
  expect is_in_window(notice, width, height)
  expect tab.bounding_boxes(css(selector)).filter(box => box.overlaps(notice)) == []

  // Nor does it lengthen the page, which could then scroll and move the stone.
  expect tab.bounding_box(css("html")) == tab.bounding_box(css(".page"))
}

test "on a phone that can't save, the notice hides neither the reading nor the way on" {
  tab = open_phone("stone=1")
  tab.set_storage_full(true)
  raise(tab, [2])
  tab.tap("Hint")
  expect tab.is_visible("Fragment 1 goes on fragment 2.") and reading(tab) == "S"
  expect_notice_clear_of(tab, ".hint p, .desk, .toolbar", 390, 700)
  expect_all_in_view(tab)

  raise(tab, [1, 3])
  expect reading(tab) == "S U N" and tab.is_visible("Next stone")
  expect verdict(tab) == "The breaks fit, and the word answers the clue."
  expect_notice_clear_of(tab, ".desk, .toolbar, .onward", 390, 700)
  expect_all_in_view(tab)
}

test "at any size, the notice covers no control and nothing that the game says" {
  set_time_limit(5m)
  moves = moves_for(quarry_stone("easy-1"))
  is_finished = each(false, true)
  tab = open_tab("/?quarry=easy-1")
  tab.set_frame_rate(10)
  tab.set_storage_full(true)
  raise(tab, if is_finished { moves[..] } else { moves[..2] })
  for (width, height) in windows[..] + [(360, 700), (667, 375), (844, 340), (1366, 650)] {
    tab.resize(width, height)
    if not is_finished {
      tab.scroll_by(css(".page"), 0.0, 5000.0)
      wait(1s)
      tab.press("h")
      expect_hint_in_view(tab, width, height)
    }

    tab.scroll_by(css(".page"), 0.0, -5000.0)
    needed = ".page :is(a, button, .panel, .fragment, .hint p):not(#notices *)"
    expect_notice_clear_of(tab, needed, width, height)
  }
}

// The title is transparent while #notices has a paragraph. No test can see that, so this counts
// them.
test "the notice takes the title's place until it's dismissed" {
  tab = open_phone("stone=1")
  tab.set_storage_full(true)
  title = tab.bounding_box(css("h1"))
  raise(tab, [2])
  wait(1s)
  expect tab.is_visible(notice_words) and tab.bounding_box(css("#notices")).overlaps(title)
  expect tab.count(css("#notices p")) == 1

  tab.tap("Dismiss")
  wait(1s)
  expect not tab.is_visible(notice_words) and tab.count(css("#notices p")) == 0
  expect tab.texts(css("h1")) == ["The Broken Ogham Stone"] and tab.bounding_box(css("h1")) == title
  expect reading(tab) == "S"
}
