// Progress through the quarry, and what counts as unaided.
import test_tabs { css, open_blank_tab, open_tab }
import ../rules/gift { Gift }
import ../testing/player { counts, heading, hint, is_restored, loose, raise, restore, stacked }
import ../testing/samples { moves_for, saved_progress, solutions }

with test_tabs

test "a stone that's restored with no hint counts as unaided, in its own grade alone" {
  tab = open_tab("/")
  expect counts(tab) == "0/0 0/0 0/0"
  tab.click("Quarry")
  tab.click("Open Easy 1")
  expect tab.address() == "/?quarry=easy-1" and tab.count(css("dialog")) == 0
  restore(tab, "easy-1")
  expect counts(tab) == "1/1 0/0 0/0" and tab.count(css("nav .restored")) == 0
  tab.click("Next stone")
  expect tab.address() == "/?quarry=easy-2" and heading(tab)[0] == "Easy 2" and stacked(tab) == ""
}

test "undo, a reload and starting over don't wipe out a hint" {
  set_time_limit(120s)
  tab = open_tab("/?quarry=middling-7")
  if each(true, false) { tab.click("Hint") } else { tab.press("h") }
  expect counts(tab) == "0/0 0/0 0/0"
  raise(tab, [1])
  tab.click("Undo")
  tab.reload()
  restore(tab, "middling-7")
  expect counts(tab) == "0/0 1/0 0/0"
  tab.click("Start over")
  restore(tab, "middling-7")
  expect counts(tab) == "0/0 1/0 0/0"
  tab.click("Quarry")
  tab.click("Open Middling 1")
  expect tab.address() == "/?quarry=middling-1"
}

test "a later hint doesn't take unaided away, and the last stone leads to the first" {
  set_time_limit(120s)
  tab = open_tab("/?quarry=hard-500")
  restore(tab, "hard-500")
  tab.click("Start over")
  tab.click("Hint")
  expect hint(tab) != "" and counts(tab) == "0/0 0/0 1/1"
  restore(tab, "hard-500")
  expect counts(tab) == "0/0 0/0 1/1"
  tab.click("Next stone")
  expect tab.address() == "/?quarry=hard-1"
}

test "a hint in one tab counts in another" {
  (one, other) = (open_tab("/?quarry=easy-3"), open_tab("/?quarry=easy-3"))
  one.click("Hint")
  restore(other, "easy-3")
  expect counts(one) == "1/0 0/0 0/0" and counts(other) == "1/0 0/0 0/0"
}

test "a hint in one tab counts in another that hasn't yet heard of it" {
  tab = open_tab("/?quarry=easy-3")
  hinted = `{"standings":[[{"grade":"easy","number":3},"hinted"]]}`
  tab.store(:local, "ogham-quarry", hinted, is_heard: false)
  restore(tab, "easy-3")
  expect counts(tab) == "1/0 0/0 0/0"
}

test "two tabs on different stones keep each other's hints and progress" {
  (one, other) = (open_tab("/?quarry=easy-1"), open_tab("/?quarry=easy-51"))
  raise(one, [1, 4, -2])
  other.click("Hint")
  raise(one, [-3])
  restore(other, "easy-51")
  expect counts(one) == "2/1 0/0 0/0" and counts(other) == "2/1 0/0 0/0"
}

test "a hint counts though it couldn't be saved, whatever another tab saves later" {
  set_time_limit(120s)
  tab = open_tab("/?quarry=easy-3")
  tab.set_storage_full(true)
  tab.click("Hint")
  tab.set_storage_full(each(true, false))
  if each(false, true) { open_tab("/?quarry=hard-1").click("Hint") }
  restore(tab, "easy-3")
  expect counts(tab) == "1/0 0/0 0/0"
}

test "no other stone marks a quarry stone, even with the same word" {
  set_time_limit(120s)
  gift = Gift("bee", "It makes honey.")
  tab = open_tab("/?gift={gift.code()}")
  tab.click("Hint")
  raise(tab, moves_for(gift.puzzle()))
  expect is_restored(tab) and counts(tab) == "0/0 0/0 0/0"
  tab.click("Stone 1")
  tab.click("Hint")
  raise(tab, [2, 1, 3])
  expect counts(tab) == "0/0 0/0 0/0"

  tab.visit("/?quarry=easy-1")
  restore(tab, "easy-1")
  tab.visit("/?quarry=easy-51")
  expect heading(tab)[1] == "It makes honey. 3 letters"
  expect not is_restored(tab) and stacked(tab) == "" and loose(tab) == "1 2 3 4"
  expect counts(tab) == "1/1 0/0 0/0"
  expect tab.stored(:local, "ogham-progress") == `{"words":["SUN"]}`
}

test "a finished grade says so" {
  entries = List.filled_by(499, at => `[{"grade":"easy","number":` + "{at + 2}" + `},"aided"]`)
  tab = open_blank_tab()
  tab.store(:local, "ogham-quarry", `{"standings":[` + entries.join(",") + "]}")
  tab.visit("/?quarry=easy-1")
  expect counts(tab) == "499/0 0/0 0/0"
  restore(tab, "easy-1")
  expect tab.is_visible("All 500 easy stones are standing.") and not tab.is_visible("Next stone")
  tab.click("Go to the quarry")
  expect tab.texts(css(".tally"))[0] == "500 restored, 1 unaided"
  expect tab.texts(css(".finished")) == ["All 500 easy stones are standing."]
  expect tab.texts(css(".quarry a")) == ["Open Middling 1", "Open Hard 1"]
}

test "the quarry is offered once all twelve practice stones are standing" {
  tab = open_blank_tab()
  tab.store(:local, "ogham-progress", saved_progress(solutions[1..]))
  tab.visit("/")
  expect tab.count(css("header .primary")) == 0
  raise(tab, [2, 1, 3])
  expect tab.texts(css("header .primary")) == ["Quarry"]
  tab.click("Go to the quarry")
  expect tab.is_visible("Open Easy 1")
}
