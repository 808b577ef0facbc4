import test_tabs { css, open_tab }

test "the first stone's three fragments are drawn, with their twelve strokes" with test_tabs {
  tab = open_tab("/")
  expect tab.count(css(".fragment")) == 3
  expect tab.count(css(".fragment .cut")) == 12
}
