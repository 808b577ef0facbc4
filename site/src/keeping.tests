// What a person has made is still there when they come back to it.
import test_tabs { open_tab }
import ./player { loose, raise, reading, stacked }

with test_tabs

test "a half-built stone outlasts a look at another stone, and a reload" {
  tab = open_tab("/?stone=12")
  raise(tab, [-6, -2, 5])
  tab.click("Stone 1")
  tab.back()
  expect stacked(tab) == "6 2 5" and reading(tab) == "M E M O G" and loose(tab) == "1 3 4 7"
  tab.reload()
  expect stacked(tab) == "6 2 5" and reading(tab) == "M E M O G" and loose(tab) == "1 3 4 7"
}

test "a word and a clue in the workshop outlast a reload" {
  tab = open_tab("/")
  tab.click("Carve your own")
  tab.type("Word", "Niamh")
  tab.type("Clue", "She rode a white horse over the sea.")
  tab.reload()
  tab.click("Carve your own")
  expect tab.value("Word") == "Niamh"
    and tab.value("Clue") == "She rode a white horse over the sea."
}
