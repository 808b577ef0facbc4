// What a person has made is still there when they come back to it.
import random
import test_tabs { BrowserTab, css, open_blank_tab, open_tab }
import ../testing/player { is_restored, look_at, loose, raise, reading, stacked }
import ../testing/samples { cat_query, gift_query }

with test_tabs

test "a half-built stone outlasts a look at another stone, and a reload" {
  tab = open_tab("/?stone=12")
  raise(tab, [-6, -2, 5])
  tab.click("Stone 1")
  tab.back()
  expect stacked(tab) == "6 2 5" and reading(tab) == "M E M O G" and loose(tab) == "1 3 4 7"
  tab.reload()
  expect stacked(tab) == "6 2 5" and reading(tab) == "M E M O G" and loose(tab) == "1 3 4 7"
}

test "a quarry stone is kept as it was left, apart from every other stone" {
  tab = open_tab("/?quarry=easy-1")
  raise(tab, [1, 4, -2])
  tab.click("Undo")
  for query in ["stone=1", "quarry=easy-51", "quarry=middling-1"] {
    tab.visit("/?{query}")
    expect stacked(tab) == ""
  }

  tab.visit("/?quarry=easy-1")
  expect stacked(tab) == "1 4" and reading(tab) == "B U"
}

test "a word and a clue in the workshop outlast a reload" {
  tab = open_tab("/")
  tab.click("Carve your own")
  tab.type("Word", "Niamh")
  tab.type("Clue", "She rode a white horse over the sea.")
  tab.reload()
  tab.click("Carve your own")
  expect tab.value("Word") == "Niamh"
    and tab.value("Clue") == "She rode a white horse over the sea."
}

test "closing the workshop keeps both the draft and the stone, and typing runs no shortcut" {
  tab = open_tab("/")
  tab.click("Put fragment 2 on top")
  tab.click("Carve your own")
  tab.type("Word", "that")
  tab.press("escape")
  expect stacked(tab) == "2" and reading(tab) == "S" and tab.count(css(".hint p")) == 0
  tab.click("Carve your own")
  expect tab.value("Word") == "that"
}

test "two tabs on one stone follow each other, and neither undoes the other's moves" {
  one = open_tab("/?stone=1")
  other = open_tab("/?stone=1")
  raise(one, [2])
  raise(other, [1])
  expect stacked(one) == "2 1" and one.is_disabled("Undo")
  one.press("ctrl+z")
  expect stacked(one) == "2 1" and stacked(other) == "2 1"

  raise(one, [3])
  expect is_restored(one) and is_restored(other)
}

test "a restored stone is still standing, until it's started over" {
  tab = open_tab("/?stone=1")
  raise(tab, [2, 1, 3])
  tab.reload()
  expect is_restored(tab) and tab.attribute("Next stone", "href") == "?stone=2"
  tab.click("Start over")
  tab.reload()
  expect stacked(tab) == "" and loose(tab) == "1 2 3" and tab.texts(css("nav .restored")) == ["1"]
}

test "a stone whose saved board is damaged starts afresh" {
  tab = open_blank_tab()
  tab.store(:local, "ogham-board/stone/1", each("not JSON", `{"stack":[{"number":"2"}]}`))
  tab.visit("/")
  expect stacked(tab) == "" and loose(tab) == "1 2 3"
  raise(tab, [2])
  expect tab.stored(:local, "ogham-board/stone/1")
    == `{"stack":[{"number":2,"is_turned":false}],`
      + `"tray":[{"number":1,"is_turned":false},{"number":3,"is_turned":false}]}`
}

test "a stone can be played and a word carved when nothing can be saved" {
  tab = open_blank_tab()
  tab.set_storage_full(true)
  tab.visit("/")
  raise(tab, [2, 1])
  tab.click("Undo")
  expect stacked(tab) == "2"

  tab.click("Carve your own")
  tab.type("Word", "cat")
  tab.type("Clue", "It purrs.")
  expect tab.value("Link").ends_with("?{cat_query}")
}

fn make_any_move(tab: BrowserTab, edit rng: random.Rng) {
  number = 1 + rng.below(tab.count(css(".number")))
  match rng.below(8) {
    0 | 1 => tab.click(css("#send-{number}"))
    2 | 3 => tab.click("Turn fragment {number} over")
    4 | 5 => {
      tab.press_in("Move fragment {number}", "space")
      tab.press(["up", "down", "right"][rng.below(3)])
      tab.press("space")
    }
    else => tab.press(["t", "ctrl+z", "ctrl+shift+z"][rng.below(3)])
  }
}

// The carved stones have the word of a practice stone and of each other, but different fragments.
test "whatever was done and however it was left, each stone and the workshop are as they were" {
  set_time_limit(5m)
  addresses = ["/?stone=1", "/?stone=9"]
    + ["It shines.", "It sets."].map(clue => "/?{gift_query("sun", clue: clue)}")
  var rng = random.new(each(1, 2)), tab = open_tab("/")
  var left_as = addresses.map(address => look_at(open_tab(address, browser: "newcomer")))
  var draft = ""
  for round in 0..12 {
    at = rng.below(addresses.size)
    tab.visit(addresses[at])
    expect look_at(tab) == left_as[at]
    for _ in 0..4 { make_any_move(tab, edit rng) }
    if round == 8 and tab.is_enabled("Start over") { tab.click("Start over") }
    left_as[at] = look_at(tab)

    tab.click("Carve your own")
    expect tab.value("Word") == draft and tab.value("Clue") == draft.upper_ascii()
    draft.push("ak "[rng.below(3)])
    tab.type("Word", draft)
    tab.type("Clue", draft.upper_ascii())
    tab.press("escape")

    match round % 3 {
      0 => tab.reload()
      1 => {
        tab.click("Stone 12")
        tab.back()
      }
      else => {
        tab.close()
        tab = open_tab(addresses[at])
      }
    }

    expect look_at(tab) == left_as[at]
  }
}
