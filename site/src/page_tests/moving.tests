// Moving a fragment by its buttons, by dragging and by the keys.
import test_tabs { css, open_tab, wait }
import ../testing/player { hold_over, is_restored, loose, open_phone, raise, stacked }
import ../testing/ruler { expect_all_in_view }

with test_tabs

test "the buttons stack the fragments and take them off again" {
  tab = open_tab("/")
  expect tab.is_visible("Drag a fragment here to start the stone.")
  raise(tab, [2, 1, 3])
  expect stacked(tab) == "2 1 3" and is_restored(tab)
  expect tab.is_visible("They're all on the stone.")
  expect not tab.is_visible("Drag a fragment here to start the stone.")

  tab.click("Take fragment 1 off")
  expect stacked(tab) == "2 3" and loose(tab) == "1" and not is_restored(tab)
  expect tab.is_focused("Put fragment 1 on top")
}

test "a fragment can be dragged on top of the stone, under it and off it" {
  tab = open_tab("/")
  hold_over(tab, 1, css(".stone .sortable"), 300.0)
  tab.pointer_up()
  wait(1s)
  hold_over(tab, 3, css(".stone .sortable"), 30.0)
  tab.pointer_up()
  wait(1s)
  expect stacked(tab) == "1 3"

  hold_over(tab, 2, css(".stone .sortable"), tab.bounding_box(css(".stone .sortable")).height - 5.0)
  wait(1s)
  expect not is_restored(tab)
  tab.pointer_up()
  wait(1s)
  expect stacked(tab) == "2 1 3" and is_restored(tab)

  hold_over(tab, 1, css(".tray .sortable"), 30.0)
  tab.pointer_up()
  wait(1s)
  expect stacked(tab) == "2 3" and loose(tab) == "1"
}

test "on a phone, a finger can drag a fragment onto the stone" {
  tab = open_phone("quarry=hard-37")
  tab.finger_down("Move fragment 7", 30.0, 15.0)
  tab.finger_move(css(".stone .sortable"), 100.0, 300.0)
  tab.finger_up()
  expect_all_in_view(tab)
  expect stacked(tab) == "7"
}

test "a drag that's interrupted changes nothing" {
  tab = open_tab("/")
  raise(tab, [2, 1])
  hold_over(tab, 3, css(".stone .sortable"), 30.0)
  tab.press("escape")
  tab.pointer_up()
  wait(1s)
  expect stacked(tab) == "2 1" and loose(tab) == "3" and not is_restored(tab)

  tab.finger_down("Move fragment 3", 60.0, 15.0)
  tab.finger_move(css(".stone .sortable"), 60.0, 30.0)
  expect tab.count(css(".stone .sortable-gap")) == 1
  tab.cancel_touch()
  wait(1s)
  expect stacked(tab) == "2 1" and loose(tab) == "3" and not is_restored(tab)
}

test "the keys move a fragment within the stone, and between the lists" {
  tab = open_tab("/")
  raise(tab, [1, 2])
  tab.press_in("Move fragment 2", "space")
  tab.press("down")
  tab.press("space")
  expect stacked(tab) == "2 1"

  tab.press_in("Move fragment 3", "space")
  tab.press("right")
  tab.press("space")
  expect stacked(tab) == "2 1 3"
}
