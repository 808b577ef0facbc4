// Which stone an address opens.
import test_tabs { css, open_tab }
import ../testing/player { heading, is_restored, loose, raise, reading, stacked }
import ../testing/samples { cat_query, cut_short_query, gift_query, moves_for_stone, quarry_stone }
import ../wording { describe_fragment }

with test_tabs

test "a stone can be chosen out of order, and Back returns from it" {
  tab = open_tab("/")
  raise(tab, [2])
  tab.click("Stone 12")
  expect stacked(tab) == "" and loose(tab) == "1 2 3 4 5 6 7"
  raise(tab, moves_for_stone(12))
  expect tab.attribute("Next stone", "href") == "?stone=1"
  tab.back()
  expect tab.is_visible("Three Pieces") and stacked(tab) == "2" and loose(tab) == "1 3"
}

test "with nothing restored, an address that names no practice stone opens the first" {
  stone = each("0", "13", "-1", "x", "")
  expect open_tab("/?stone={stone}").is_visible("Three Pieces")
}

test "an address opens its stone, which is titled with its grade and number" {
  tab = open_tab("/?quarry=easy-1")
  expect heading(tab) == ["Easy 1", "It makes honey. 3 letters"]
  expect tab.title() == "Easy 1 · The Broken Ogham Stone"
  raise(tab, [1, 4, -2, -3])
  expect reading(tab) == "B E E" and is_restored(tab)
}

test "a quarry address gives every browser the same clue and fragments, lying the same way" {
  tab = open_tab("/?quarry=hard-37", browser: each("one", "another"))
  expect heading(tab) == ["Hard 37", "The fastest animal on land. 7 letters"]
  expect loose(tab) == "1 2 3 4 5 6 7"
  expect tab.texts(css(".piece > .sr-only"))
    == quarry_stone("hard-37").fragments.map(describe_fragment)
  expect tab.has_text(css(".advice"), "There are strays")
}

test "an address that names no quarry stone says that there's no such stone" {
  code = each("hard-0", "hard-501", "hard-037", "granite-3", "easy", "")
  tab = open_tab("/?stone=4&quarry={code}")
  expect tab.is_visible("There's no such stone in the quarry.")
  expect tab.count(css(".field, nav [aria-current]")) == 0
  tab.click("Go to the quarry")
  expect tab.texts(css(".tally")) == List.filled(3, "0 restored, 0 unaided")
  tab.click("Open Middling 1")
  expect heading(tab)[0] == "Middling 1"
}

test "a link that has been sent lays out the same fragments in the browser" {
  tab = open_tab("/?{cat_query}")
  expect tab.texts(css(".tray .piece > .sr-only")) == [
    "From the bottom: slope break, a gap, 1 notched on the edge, a gap, slope break.",
    "From the bottom: slope break, 3 to the left, a gap, worn end.",
    "From the bottom: slope break, 4 to the right, a gap, worn end.",
  ]
}

test "a damaged link says so, and offers a way on" {
  tab = open_tab("/?{cut_short_query}")
  tab.click("Try a practice stone")
  expect tab.is_visible("Three Pieces")
}

test "a link that holds SALAMANDERS, which is too long, is refused as broken" {
  tab = open_tab("/?gift=U0FMQU1BTkRFUlM6VGhleSBsb29rIGxpa2UgbGl6YXJkcy4K")
  expect tab.has_text(css("main"), "This link is broken past mending.")
  expect tab.count(css(".piece")) == 0
}

test "a gift outranks a quarry stone, which outranks a practice stone" {
  tab = open_tab("/?stone=4&quarry=easy-2")
  expect heading(tab)[0] == "Easy 2" and tab.count(css("nav [aria-current]")) == 0
  tab.visit("/?quarry=easy-2&{gift_query("cat", clue: "It purrs.")}&stone=4")
  expect heading(tab)[0] == "Carved for You"
  tab.visit("/?quarry=easy-2&{cut_short_query}")
  expect tab.is_visible("Try a practice stone")
  tab.click("Stone 4")
  expect tab.texts(css("nav [aria-current]")) == ["4"]
}

test "the tab's title names what opened, and stone 13 opens the first that's still broken" {
  tab = open_tab("/?stone=1")
  raise(tab, moves_for_stone(1))
  for (query, opened) in [
    ("stone=13", "Head over Heels"),
    ("quarry=easy-03", "No such stone"),
    (cat_query, "A stone for you"),
  ] {
    tab.visit("/?{query}")
    expect tab.title() == "{opened} · The Broken Ogham Stone"
  }
}
