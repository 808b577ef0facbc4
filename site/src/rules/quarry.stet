// Makes the quarry's stones. An address has to give the same stone in every version, so no draw or
// check here may change. quarry.tests has a record of all the stones.
import random
import ./board { Board, Piece, fragments_of }
import ./carving { carve, letters_of, scatter }
import ./fragment { Break, End, Fragment, turned_mark }
import ./grades { Address, Grade }
import ./ogham { Mark }
import ./puzzle { Puzzle }
import ./riddles { Riddle, riddles_of }
import ./solver { accepted_stacks, fitting_stacks }
import ./stack { judge }

pub fn puzzle_at(address: Address) -> Puzzle {
  (grade, riddles) = (address.grade, riddles_of(address.grade))
  (at, round) = ((address.number - 1) % riddles.size, (address.number - 1) / riddles.size)
  riddle = riddles[at]

  // All of a word's stones draw from one stream, so that each can avoid the cuts of those before.
  var word_rng = random.stream(Int(grade), at)
  runs = cut_afresh(marks_for(riddle), grade, round, edit word_rng)
  var rng = random.stream(Grade.all.size + Int(grade), address.number)

  Puzzle {
    title: "{title_of(grade)} {address.number}",
    clue: riddle.clue,
    answers: [riddle.word],
    fragments: draw_fragments(runs, riddle, grade, edit rng),
    advice: advice_for(grade),
    afterword: "That's one more raised from the quarry.",
  }
}

pub table title_of(grade: Grade) -> Str {
  :easy     => "Easy"
  :middling => "Middling"
  :hard     => "Hard"
}

table advice_for(grade: Grade) -> Str {
  :easy     => "Every fragment belongs, but some lie upside down."
  :middling => "Every fragment belongs, but the breaks fit in more than one way."
  :hard     => "There are strays among these: one or two fragments are from other stones."
}

fn marks_for(riddle: Riddle) -> List<Mark> {
  carve(letters_of(riddle.word) catch _ { panic("a quarry word can't be carved") }).marks
}

// Returns the marks of each fragment that belongs, for a word that has been cut `round` times
// before. This returns only because each word has enough ways to be cut.
fn cut_afresh(marks: [Mark], grade: Grade, round: Int, edit rng: random.Rng) -> List<List<Mark>> {
  var used = Set<List<List<Int>>>()
  loop {
    runs = cut(marks, grade, edit rng) else continue
    if not splits_a_letter(runs) { continue }
    used.add(runs.map(run => likeness(run)).sorted())
    if used.size > round { return runs }
  }
}

// This is the same for fragments that differ only in their blanks or their way up.
fn likeness(run: [Mark]) -> List<Int> {
  strokes = run.filter(mark => mark != :blank)
  upright = strokes.map(mark => Int(mark))
  turned = strokes.reversed().map(mark => Int(turned_mark(mark)))
  if upright < turned { upright } else { turned }
}

// Returns none if the marks are too few for the number of fragments that was drawn.
fn cut(marks: [Mark], grade: Grade, edit rng: random.Rng) -> List<List<Mark>>? {
  count = (if grade == :easy { 3 } else { 5 }) + rng.below(2)

  // A hard stone is drawn smaller, and each fragment still has to be as tall as its buttons.
  thinnest = if grade == :hard { 4 } else { 3 }
  if marks.size < count * thinnest { return none }

  var sizes = List.filled(count, thinnest)
  for _ in count * thinnest..marks.size { sizes[rng.below(count)] += 1 }
  List.filled_by(count, at => marks[sizes[..at].sum()..sizes[..at + 1].sum()].list())
}

// Letters have blanks between them, so a cut between two strokes is within one.
fn splits_a_letter(runs: [List<Mark>]) -> Bool {
  for at in 1..runs.size {
    if runs[at - 1].last() != :blank and runs[at].first() != :blank { return true }
  }

  false
}

// Draws breaks, strays and a shuffle, until they make a stone that's fit for the grade.
fn draw_fragments(
  runs: [List<Mark>],
  riddle: Riddle,
  grade: Grade,
  edit rng: random.Rng,
) -> List<Fragment> {
  loop {
    whole = with_breaks(runs, edit rng)
    var fragments = copy whole
    while grade == :hard and fragments.size < 7 {
      fragments.push(draw_stray(whole, riddle, edit rng))
    }

    scattered = scatter(fragments, edit rng)
    if is_fit_for(grade, Board(scattered).tray, [riddle.word]) { return scattered }
  }
}

fn with_breaks(runs: [List<Mark>], edit rng: random.Rng) -> List<Fragment> {
  // With only a few shapes, some breaks fit in more than one place.
  shapes = rng.sample(Break.all, 3)
  joins = List.filled_by(runs.size - 1, _ => End.broken(shapes[rng.below(shapes.size)]))
  ends = [End.worn] + joins + [End.worn]
  List.filled_by(runs.size, at => Fragment { bottom: ends[at], marks: runs[at], top: ends[at + 1] })
}

// A stray is a part of another hard word. It takes its size and each of its breaks from fragments
// in the middle of the stone, so that none of those gives it away.
fn draw_stray(whole: [Fragment], riddle: Riddle, edit rng: random.Rng) -> Fragment {
  others = riddles_of(:hard).filter(other => other != riddle)
  marks = marks_for(others[rng.below(others.size)])
  middle = whole[1..whole.size - 1]
  size = middle[rng.below(middle.size)].marks.size
  start = 1 + rng.below(marks.size - size - 1)
  bottom = middle[rng.below(middle.size)].bottom
  top = middle[rng.below(middle.size)].top
  Fragment { bottom, marks: marks[start..start + size], top }
}

fn is_fit_for(grade: Grade, pieces: [Piece], answers: [Text]) -> Bool {
  if grade == :hard and not can_be_unreadable(pieces, answers) { return false }

  // The word as it was cut is always accepted. If nothing else is, every accepted stack splits a
  // letter and leaves out the strays.
  [solution] = accepted_stacks(pieces, answers) else return false
  turned = solution.count(piece => not pieces.has(piece))
  0 < turned < solution.size and (grade == :easy or has_decoy(pieces, solution.size, answers))
}

fn can_be_unreadable(pieces: [Piece], answers: [Text]) -> Bool {
  fitting_stacks([], pieces, stack => stack.size <= 2)
    .any(stack => judge(fragments_of(stack), answers) == :unreadable)
}

// A decoy is a whole stone that's wrong either way up. One with fewer fragments than the answer
// would fool nobody.
fn has_decoy(pieces: [Piece], size: Int, answers: [Text]) -> Bool {
  fitting_stacks([], pieces, stack => stack[0].fragment.bottom == :worn and stack.size <= size)
    .filter(stack => stack.size == size and stack.last()?.fragment.top == :worn)
    .map(stack => fragments_of(stack))
    .any(
      stack => judge(stack, answers) != :accepted
        and judge(stack.reversed().map(fragment => fragment.turned()), answers) != :accepted
    )
}
