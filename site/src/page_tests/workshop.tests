// Carving a stone, and sending it to a friend.
import test_tabs { BrowserTab, css, open_blank_tab, open_tab, wait }
import ../testing/onlooker { previewed_strokes }
import ../testing/player { follow_hints, is_restored, loose, raise, reading, stacked }
import ../testing/ruler { expect_apart, is_within_sides }
import ../testing/samples { tallest_close_word }

with test_tabs

fn carve_word(typed_word: Str, typed_clue: Str) -> BrowserTab {
  tab = open_tab("/")
  tab.click("Carve your own")
  tab.type("Word", typed_word)
  tab.type("Clue", typed_clue)
  tab
}

test "a friend can open the copied link, and restore the stone" {
  tab = carve_word("Gráinne", "The pirate queen & <friend>")
  expect tab.texts(css(".preview text")) == ["G", "R", "A", "I", "N", "N", "E"]
  expect tab.count(css(".preview .cut")) == 27
  tab.click("Copy link")
  expect tab.is_visible("The link is copied.")
  link = tab.copied() else panic("nothing was copied")
  expect link == tab.value("Link") and link.starts_with("http") and not link.contains("GRAINNE")

  friend = open_tab("/?{link.cut('?').1 else ""}", browser: "friend")
  expect friend.texts(css(".riddle")) == ["The pirate queen & <friend> 7 letters"]
  follow_hints(friend)
  expect reading(friend) == "G R A I N N E" and is_restored(friend)
  expect friend.count(css("nav [aria-current]")) == 0
  friend.click("Carve one back")
  expect friend.value("Word") == ""
}

test "trying a gift closes the dialog, and doesn't count as a practice stone" {
  tab = carve_word("sun", "It's bright")
  tab.click("Try it yourself")
  expect tab.count(css("dialog")) == 0 and tab.is_visible("Carved for You")
  follow_hints(tab)
  expect is_restored(tab) and tab.count(css("nav .restored")) == 0
}

test "the workshop counts NG as one letter, and the clue counts it as two" {
  tab = carve_word("singinging", "La la la")
  expect tab.texts(css(".preview text")) == ["S", "I", "NG", "I", "NG", "I", "NG"]
  tab.click("Try it yourself")
  expect tab.texts(css(".riddle")) == ["La la la 10 letters"]
}

fn link_of(tab: BrowserTab) -> Text { "/?{tab.value("Link").cut('?').1 else ""}" }

fn previewed(tab: BrowserTab) -> Text { tab.texts(css(".preview text")).join(" ") }

test "a name of nine letters is carved close, and a friend can restore it" {
  tab = carve_word("Geraldine", "A girl's name.")
  expect previewed(tab) == "G E R A L D I N E" and tab.count(css(".preview .cut")) == 30
  expect previewed_strokes(tab) == ".//oooo/////o>><<ooooo>>>>>oooo."

  friend = open_tab(link_of(tab), browser: "friend")
  expect friend.texts(css(".riddle")) == ["A girl's name. 9 letters"]
  follow_hints(friend)
  expect reading(friend) == "G E R A L D I N E" and is_restored(friend)
}

test "a close name has a blank between letters with like strokes, and can be restored" {
  tab = carve_word("Bernadette", "Another name.")
  expect previewed(tab) == "B E R N A D E T T E"
  expect previewed_strokes(tab) == ".>oooo/////>>>>>o<<oooo<<<.<<<oooo."
  tab.click("Try it yourself")
  follow_hints(tab)
  expect reading(tab) == "B E R N A D E T T E" and is_restored(tab)
}

test "a word of ten letters opens as the same seven fragments in two browsers" {
  tab = carve_word("salamander", "It looks like a lizard.")
  expect tab.count(css(".preview .cut")) == 26
  expect previewed_strokes(tab) == ".>>>>o>>o/o>>>>><<oooo/////."

  (one, other) = (open_tab(link_of(tab), browser: "one"), open_tab(link_of(tab), browser: "other"))
  expect one.texts(css(".riddle")) == ["It looks like a lizard. 10 letters"]
  expect loose(one) == "1 2 3 4 5 6 7"
  expect one.texts(css(".piece > .sr-only")) == other.texts(css(".piece > .sr-only"))
}

test "the preview closes up at the ninth ogham letter, and that stone is kept like any other" {
  tab = carve_word("tangerine", "A small orange.")
  expect previewed_strokes(tab) == ".<<<.o.///.oooo./////.ooooo.>>>>>.oooo."
  expect link_of(tab) == "/?gift=VEFOR0VSSU5FOkEgc21hbGwgb3JhbmdlLgo"

  tab.type("Word", "tangerines")
  expect previewed(tab) == "T A NG E R I N E S" and tab.count(css(".preview .cut")) == 34
  expect previewed_strokes(tab) == ".<<<o///oooo/////ooooo>>>>>oooo>>>>."

  tab.click("Try it yourself")
  expect tab.texts(css(".riddle")) == ["A small orange. 10 letters"]
  raise(tab, [3, -5])
  left_as = tab.texts(css(".piece > .sr-only"))
  tab.reload()
  expect stacked(tab) == "3 5" and tab.texts(css(".piece > .sr-only")) == left_as
}

test "the workshop explains each mistake, and gives no link until it's mended" {
  (typed_word, typed_clue, message) = each(
    ("", "", "Type a word of 2 to 10 letters."),
    ("a", "", "Type a word of 2 to 10 letters."),
    ("Kate", "Her", "These twenty letters have no K. Try C in its place."),
    ("my cat", "It", "These twenty letters have no Y. Try I in its place."),
    ("a cat", "It", "Use a single word, with only the letters on the chart."),
    ("salamanders", "Lizards", "A stone has room for only 10 letters."),
    ("cat", " ", "Now write a clue to it."),
  )

  tab = carve_word(typed_word, typed_clue)
  expect tab.texts(css(".flaw")) == [message] and not tab.is_visible("Copy link")
  expect tab.value("Word") == typed_word
}

test "the preview shows what it can of a word that's refused, and Close keeps the word" {
  tab = carve_word("salamanders", "")
  expect tab.texts(css(".flaw")) == ["A stone has room for only 10 letters."]
  expect previewed(tab) == "S A L A M A N D E R"
  tab.type("Word", "Kate")
  expect tab.count(css(".preview .fragment")) == 1 and tab.count(css(".preview .cut")) == 0

  tab.click("Close")
  expect tab.count(css("dialog")) == 0
  tab.click("Carve your own")
  expect tab.value("Word") == "Kate"
}

test "a pasted clue that's too long is kept whole, and the workshop says that it's too long" {
  pasted =
    "It sleeps all day by the fire, it hunts all night in the barn, and the one thing that it "
      + "never does is bark."
  tab = carve_word("cat", "")
  tab.paste("Clue", pasted)
  expect tab.value("Clue") == pasted
  expect tab.texts(css(".flaw")) == ["A clue can have at most 100 characters."]
  expect not tab.is_visible("Copy link")
}

// The browser counts some characters twice, and Stet counts bytes, so these have 1 to 4 bytes.
test "the workshop never alters what's typed, and a link has all of the clue or isn't offered" {
  set_time_limit(120s)
  character = each("x", "é", "ᚁ", "😺")
  tab = carve_word("", "")
  friend = open_blank_tab(browser: "friend")
  for count in [1, 8, 9, 10, 11, 50, 51, 100, 101, 1000] {
    typed = character.repeat(count)
    tab.type("Word", typed)
    expect tab.value("Word") == typed

    tab.type("Word", "cat")
    tab.type("Clue", typed)
    expect tab.value("Clue") == typed and tab.is_visible("Copy link") == (count <= 100)
    if count > 100 { continue }
    friend.visit(link_of(tab))
    expect friend.texts(css(".riddle")) == ["{typed} 3 letters"]
  }
}

// A close word can have short letters side by side, and so a second column of labels.
test "the preview's labels stay inside it, and apart" {
  set_time_limit(120s)
  tab = open_tab("/")
  tab.click("Carve your own")
  for word in ["amamamama", "salamander", tallest_close_word] {
    tab.type("Word", word)
    for (width, height) in [(320, 568), (390, 700), (1280, 800)] {
      tab.resize(width, height)
      wait(1s)
      preview = tab.bounding_box(css(".preview"))
      labels = tab.bounding_boxes(css(".preview text"))
      expect labels.size == word.size
      expect labels.all(label => is_within_sides(label, preview, 0.0) and label.y >= preview.y)
      expect_apart(labels)
    }
  }
}
