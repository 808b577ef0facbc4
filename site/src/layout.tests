// These measure the page in windows of several sizes.
import test_tabs { css, open_tab }

with test_tabs

test "on a small phone, the chart's slanting letters line up with the others" {
  tab = open_tab("/")
  tab.resize(340, 640)
  (n, r) = (tab.bounding_box(css("[data-letter=n]")), tab.bounding_box(css("[data-letter=r]")))
  expect (r.x - n.x).abs() < 1.0 and (r.width - n.width).abs() < 1.0
}
