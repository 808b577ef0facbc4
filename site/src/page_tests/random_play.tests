// Playing at random. After each move, all that the page says is compared with the stone that it
// shows, and that stone with a plain model of the moves.
import random
import test_tabs { BrowserTab, css, open_tab, wait }
import ../rules/practice { stones }
import ../rules/puzzle { Puzzle }
import ../testing/onlooker { bad_joins, labels, marked_joins, read_strokes, strokes_by_fragment }
import ../testing/player { is_restored, loose, numbers, stacked, verdict }
import ../testing/samples { moves_for_stone }

with test_tabs

// A negative number is a fragment that has been turned over. The stack is from the bottom up.
data Layout { stack: List<Int>, tray: List<Int> }

data Model {
  puzzle: Puzzle,
  layout: Layout,
  earlier: List<Layout> = [],
  undone: List<Layout> = [],
  was_ever_right: Bool = false,
}

type Move =
  | send_across(Int)
  | turn(Int)
  | carry(number: Int, position: Int)
  | turn_stone
  | start_over
  | undo
  | redo

fn first_layout(puzzle: Puzzle) -> Layout {
  Layout { stack: [], tray: List.filled_by(puzzle.fragments.size, at => at + 1) }
}

fn Layout.lift(edit self, number: Int) -> Int {
  signed = if (@stack + @tray).has(number) { number } else { -number }
  @stack.retain(it => it != signed)
  @tray.retain(it => it != signed)
  signed
}

fn Layout.is_stacked(self, number: Int) -> Bool { @stack.any(it => it.abs() == number) }

// The strokes that each stacked fragment should have.
fn strokes_of(puzzle: Puzzle, stack: [Int]) -> List<Text> {
  stack.map(signed => {
    marks = puzzle.fragments[signed.abs() - 1].marks
    (symbols, in_order) = if signed > 0 { (".></o", marks) } else { (".<>/o", marks.reversed()) }
    in_order.map(mark => "{Char(symbols[Int(mark)])}").join("")
  })
}

// Makes the move on the page and in the model.
fn make(move: Move, tab: BrowserTab, edit model: Model) {
  var layout = copy model.layout
  match move {
    :send_across(number) => {
      was_stacked = layout.is_stacked(number)
      tab.click(
        if was_stacked { "Take fragment {number} off" } else { "Put fragment {number} on top" }
      )
      signed = layout.lift(number)
      if was_stacked { layout.tray.push(signed) } else { layout.stack.push(signed) }
    }
    :turn(number) => {
      tab.click("Turn fragment {number} over")
      layout.stack = layout.stack.map(it => if it.abs() == number { -it } else { it })
      layout.tray = layout.tray.map(it => if it.abs() == number { -it } else { it })
    }
    :carry(number, position) => {
      tab.press_in("Move fragment {number}", "space")
      if not layout.is_stacked(number) { tab.press("right") }
      signed = layout.lift(number)
      at = min(position, layout.stack.size)
      for _ in layout.stack { tab.press("down") }
      for _ in 0..at { tab.press("up") }
      layout.stack.insert(at, signed)

      // The reading doesn't wait for the fragment to be let go of.
      expect tab.texts(css(".letters li"))
        == read_strokes(strokes_of(model.puzzle, layout.stack).join(""))
      tab.press("space")
    }
    :turn_stone => {
      tab.press("t")
      layout.stack = layout.stack.reversed().map(it => -it)
    }
    :start_over => {
      layout = first_layout(model.puzzle)
      if layout != model.layout { tab.click("Start over") }
    }
    :undo => {
      tab.press("ctrl+z")
      earlier = model.earlier.pop() else return
      model.undone.push(replace(edit model.layout, earlier))
      return
    }
    :redo => {
      tab.press("ctrl+shift+z")
      later = model.undone.pop() else return
      model.earlier.push(replace(edit model.layout, later))
      return
    }
  }

  if layout == model.layout { return }
  model.earlier.push(replace(edit model.layout, layout))
  model.undone.clear()
}

fn make_and_look(move: Move, tab: BrowserTab, edit model: Model) {
  make(move, tab, edit model)
  wait(400ms)
  expect stacked(tab) == numbers(model.layout.stack) and loose(tab) == numbers(model.layout.tray)
  strokes = strokes_by_fragment(tab)
  expect strokes == strokes_of(model.puzzle, model.layout.stack)

  letters = read_strokes(strokes.join(""))
  expect tab.texts(css(".letters li")) == letters
  expect labels(tab) == letters
  expect tab.texts(css(".letters .unreadable")) == letters.filter(it => it == "?")
  expect tab.texts(css(".bracket.unreadable text")) == letters.filter(it => it == "?")
  expect Set.of(tab.texts(css(".lit b"))) == Set.of(letters.filter(it => it != "?"))

  misfits = bad_joins(tab)
  expect marked_joins(tab) == misfits
  is_right = misfits.is_empty() and model.puzzle.answers.has(letters.join(""))
  expect is_restored(tab) == is_right and (tab.count(css(".onward")) == 1) == is_right
  said = verdict(tab)
  expect said.contains("the word answers the clue") == is_right
  expect said.contains("unreadable") == letters.has("?")
  expect said.contains("n't fit") == not misfits.is_empty()
  expect misfits.is_empty() or said.contains("{misfits.size} join")

  if is_right { model.was_ever_right = true }
  expect tab.count(css("nav .restored")) == if model.was_ever_right { 1 } else { 0 }
}

fn random_move(model: Model, edit rng: random.Rng) -> Move {
  number = 1 + rng.below(model.puzzle.fragments.size)
  match rng.below(12) {
    0..=2 => :send_across(number)
    3..=5 => :turn(number)
    6..=8 => :carry(number, rng.below(model.layout.stack.size + 1))
    9 => :turn_stone
    10 => :undo
    else => :redo
  }
}

// Chance seldom restores a stone, so each game also goes by way of a solution.
test "whatever is done to a stone, the page says what its strokes and its breaks show" {
  set_time_limit(5m)
  stone = each(1, 4, 8, 9, 12)
  tab = open_tab("/?stone={stone}")
  puzzle = stones[stone - 1]
  var model = Model { puzzle, layout: first_layout(puzzle) }, rng = random.new(stone)
  for _ in 0..15 { make_and_look(random_move(model, edit rng), tab, edit model) }

  make_and_look(:start_over, tab, edit model)
  for signed in moves_for_stone(stone) {
    if signed < 0 { make(:turn(-signed), tab, edit model) }
    make_and_look(:send_across(signed.abs()), tab, edit model)
  }

  expect is_restored(tab)
  for _ in 0..10 { make_and_look(random_move(model, edit rng), tab, edit model) }
}

test "the page survives being used at random" {
  set_time_limit(120s)
  open_tab("/?stone=9").run_random_steps(60)
}
