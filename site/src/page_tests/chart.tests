// The alphabet chart.
import test_tabs { css, open_tab, wait }
import ../testing/player { open_window, raise }
import ../testing/ruler { foot, is_within_sides }

with test_tabs

test "the chart draws each letter's strokes on the proper side, and lights those on the stone" {
  tab = open_tab("/")
  families = [
    ("b l f s n", "0", "36"), ("h d t c q", "-36", "0"), ("m g ng z r", "-33", "33"),
    ("a o u e i", "-8", "8"),
  ]
  for (names, left, right) in families {
    for at, name in names.words().list() {
      entry = "[data-letter={name}]"
      expect tab.texts(css("{entry} b")) == [name.upper_ascii()]
      expect tab.count(css("{entry} .cut")) == at + 1
      expect tab.count(css("{entry} .cut[x1='{left}'][x2='{right}']")) == at + 1
    }
  }

  expect tab.count(css(".lit")) == 0
  raise(tab, [-2, 1])
  expect tab.texts(css(".lit b")) == ["C", "U"]
}

// These are the names in Unicode's Ogham block, with their accents.
test "the chart names each letter in Irish, with no need for a mouse" {
  tab = open_tab("/")
  names = "beith luis fearn sail nion uath dair tinne coll ceirt muin gort ngéadal straif ruis "
    + "ailm onn úr eadhadh iodhadh"
  for at, letter in "b l f s n h d t c q m g ng z r a o u e i".words().list() {
    expect tab.has_text(css("[data-letter={letter}]"), names.words().list()[at])
  }
}

test "on a small phone, the chart's slanting letters line up with the others" {
  tab = open_tab("/")
  tab.resize(340, 640)
  tab.click("Chart")
  wait(1s)
  n = tab.bounding_box(css(".sheet [data-letter=n]"))
  r = tab.bounding_box(css(".sheet [data-letter=r]"))
  expect (r.x - n.x).abs() < 1.0 and (r.width - n.width).abs() < 1.0
}

test "in a short, wide window, the chart scrolls in its panel and the stone stays still" {
  tab = open_window("stone=12", 1366, 650)
  raise(tab, [1, 2, 3, 4, 5, 6])
  wait(1s)
  (at_rest, panel) = (foot(tab), tab.bounding_box(css(".chart")))
  hidden = tab.bounding_box(css("[data-letter=i]"))
  expect hidden.y + hidden.height > panel.y + panel.height

  tab.scroll_by(css(".chart"), 0.0, 5000.0)
  wait(1s)
  shown = tab.bounding_box(css("[data-letter=i]"))
  expect panel.y <= shown.y and shown.y + shown.height <= panel.y + panel.height
  expect is_within_sides(shown, panel, 0.0)
  expect tab.bounding_box(css(".chart")) == panel and foot(tab) == at_rest
}
