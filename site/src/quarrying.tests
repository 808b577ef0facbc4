// Tests of the quarry, on the whole page.
import test_tabs { BrowserTab, css, open_tab }
import ./player { hint, is_restored, loose, moves_for, quarry_stone, raise, reading, stacked }
import ./rules/gift { Gift }
import ./wording { describe_fragment }

with test_tabs

fn heading(tab: BrowserTab) -> List<Text> { tab.texts(css(".clue h2, .riddle")) }

test "an address opens its stone, which is titled with its grade and number" {
  tab = open_tab("/?quarry=easy-1")
  expect heading(tab) == ["Easy 1", "It makes honey. 3 letters"]
  expect tab.title() == "Easy 1 · The Broken Ogham Stone"
  raise(tab, [1, 4, -2, -3])
  expect reading(tab) == "B E E" and is_restored(tab)
}

test "every browser gets the same clue and fragments, lying the same way" {
  tab = open_tab("/?quarry=hard-37", browser: each("one", "another"))
  expect heading(tab) == ["Hard 37", "The fastest animal on land. 7 letters"]
  expect loose(tab) == "1 2 3 4 5 6 7"
  expect tab.texts(css(".piece > .sr-only"))
    == quarry_stone("hard-37").fragments.map(describe_fragment)
  expect tab.has_text(css(".advice"), "There are strays")
}

// Does what the hint's words say, with the buttons and the keys.
fn follow_hint(tab: BrowserTab) {
  said = hint(tab)
  numbers = said.replace(".", "").replace(",", "").words().list().filter_map(it => it.to_int())
  if said == "The whole stone is upside down." { return tab.click("Turn the stone") }
  if said.contains("way up") or said.contains("upside down") {
    tab.click("Turn fragment {numbers[0]} over")
  }

  if said.contains("upside down") { return }
  if tab.is_visible("Take fragment {numbers[0]} off") {
    tab.click("Take fragment {numbers[0]} off")
  }

  if said.starts_with("Take") { return }

  others = stacked(tab).words().list().filter_map(it => it.to_int())
  below = others.find_where(it => it == numbers.get(1)).map(at => at + 1) else 0
  raise(tab, [numbers[0]])
  tab.press_in("Move fragment {numbers[0]}", "space")
  for _ in below..others.size { tab.press("down") }
  tab.press("space")
}

test "with all of a hard stone stacked, the hints restore it and leave its strays in the tray" {
  set_time_limit(120s)
  tab = open_tab("/?quarry=hard-37")
  raise(tab, [1, 2, 3, 4, 5, 6, 7])
  expect not is_restored(tab)
  for _ in 0..7 {
    if is_restored(tab) { break }
    tab.click("Hint")
    follow_hint(tab)
  }

  expect reading(tab) == "C H E E T A H" and is_restored(tab)
  expect stacked(tab) == "1 6 4 7 3" and loose(tab) == "5 2"
}

test "a quarry stone is kept as it was left, apart from every other stone" {
  tab = open_tab("/?quarry=easy-1")
  raise(tab, [1, 4, -2])
  tab.click("Undo")
  for query in ["stone=1", "quarry=easy-51", "quarry=middling-1"] {
    tab.visit("/?{query}")
    expect stacked(tab) == ""
  }

  tab.visit("/?quarry=easy-1")
  expect stacked(tab) == "1 4" and reading(tab) == "B U"
}

test "any other address says that there's no such stone" {
  code = each("hard-0", "hard-501", "hard-037", "granite-3", "easy", "")
  tab = open_tab("/?stone=4&quarry={code}")
  expect tab.is_visible("There's no such stone in the quarry.")
  expect tab.count(css(".field, nav [aria-current]")) == 0
}

test "a gift outranks a quarry stone, which outranks a practice stone" {
  tab = open_tab("/?stone=4&quarry=easy-2")
  expect heading(tab)[0] == "Easy 2" and tab.count(css("nav [aria-current]")) == 0
  tab.visit("/?quarry=easy-2&gift={Gift("cat", "It purrs.").code()}&stone=4")
  expect heading(tab)[0] == "Carved for You"
  tab.visit("/?quarry=easy-2&gift=Q0FUOkl0")
  expect tab.is_visible("Try a practice stone")
  tab.click("Stone 4")
  expect tab.texts(css("nav [aria-current]")) == ["4"]
}
