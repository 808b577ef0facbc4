// Makes the quarry's stones. An address has to give the same stone in every version, so no draw or
// check here may change. quarry.tests has a record of all the stones.
import random
import ./board { Board, Piece, fragments_of }
import ./breaking { scatter }
import ./carving { carve }
import ./fragment { Break, End, Fragment, turned_mark }
import ./grades { Address, Grade }
import ./ogham { Mark }
import ./puzzle { Puzzle }
import ./recipes { Recipe, recipe_for }
import ./riddles { Riddle, riddles_of }
import ./solver { accepted_stacks, fitting_stacks }
import ./stack { judge }
import ./typing { letters_of }

pub fn puzzle_at(address: Address) -> Puzzle {
  grade = address.grade
  (recipe, riddles) = (recipe_for(grade), riddles_of(grade))
  (at, round) = ((address.number - 1) % riddles.size, (address.number - 1) / riddles.size)
  riddle = riddles[at]

  // All of a word's stones draw from one stream, so that each can avoid the parts of those before.
  var word_rng = random.stream(Int(grade), at)
  parts = divide_afresh(marks_for(riddle), recipe, round, edit word_rng)
  var rng = random.stream(Grade.all.size + Int(grade), address.number)

  Puzzle {
    title: "{recipe.title} {address.number}",
    clue: riddle.clue,
    answers: [riddle.word],
    fragments: draw_fragments(parts, riddle, grade, edit rng),
    advice: recipe.advice,
    afterword: "That's one more raised from the quarry.",
  }
}

fn marks_for(riddle: Riddle) -> List<Mark> {
  carve(letters_of(riddle.word) catch _ { panic("a quarry word can't be carved") }).marks
}

// Returns the marks of each fragment that belongs, for a word that has been divided `round` times
// before. This returns only because each word has enough ways to be divided.
fn divide_afresh(
  marks: [Mark],
  recipe: Recipe,
  round: Int,
  edit rng: random.Rng,
) -> List<List<Mark>> {
  var used = Set<List<List<Int>>>()
  loop {
    parts = divide(marks, recipe, edit rng) else continue
    if not splits_a_letter(parts) { continue }
    used.add(parts.map(part => likeness(part)).sorted())
    if used.size > round { return parts }
  }
}

// This is the same for fragments that differ only in their blanks or their way up.
fn likeness(part: [Mark]) -> List<Int> {
  strokes = part.filter(mark => mark != :blank)
  upright = strokes.map(mark => Int(mark))
  turned = strokes.reversed().map(mark => Int(turned_mark(mark)))
  if upright < turned { upright } else { turned }
}

// Returns none if the marks are too few for the number of parts that was drawn.
fn divide(marks: [Mark], recipe: Recipe, edit rng: random.Rng) -> List<List<Mark>>? {
  count = recipe.fewest_parts + rng.below(recipe.most_parts - recipe.fewest_parts + 1)
  thinnest = recipe.thinnest_part
  if marks.size < count * thinnest { return none }

  var sizes = List.filled(count, thinnest)
  for _ in count * thinnest..marks.size { sizes[rng.below(count)] += 1 }
  List.filled_by(count, at => marks[sizes[..at].sum()..sizes[..at + 1].sum()].list())
}

// Letters have blanks between them, so a break between two strokes is within one.
fn splits_a_letter(parts: [List<Mark>]) -> Bool {
  for at in 1..parts.size {
    if parts[at - 1].last() != :blank and parts[at].first() != :blank { return true }
  }

  false
}

// Draws breaks, strays and a shuffle, until they make a stone that's fit for the grade.
fn draw_fragments(
  parts: [List<Mark>],
  riddle: Riddle,
  grade: Grade,
  edit rng: random.Rng,
) -> List<Fragment> {
  recipe = recipe_for(grade)
  loop {
    whole = with_breaks(parts, edit rng)
    var fragments = copy whole
    if recipe.size_with_strays is some(size) {
      while fragments.size < size { fragments.push(draw_stray(whole, riddle, grade, edit rng)) }
    }

    scattered = scatter(fragments, edit rng)
    if is_fit_for(recipe, Board(scattered).tray, [riddle.word]) { return scattered }
  }
}

// With only a few shapes, some breaks fit in more than one place.
const shapes_on_a_stone = 3

fn with_breaks(parts: [List<Mark>], edit rng: random.Rng) -> List<Fragment> {
  shapes = rng.sample(Break.all, shapes_on_a_stone)
  joins = List.filled_by(parts.size - 1, _ => End.broken(shapes[rng.below(shapes.size)]))
  ends = [End.worn] + joins + [End.worn]
  List.filled_by(parts.size, at => Fragment {
    bottom: ends[at],
    marks: parts[at],
    top: ends[at + 1],
  })
}

// A stray is a part of another of the grade's words. It takes its size and each of its breaks from
// fragments in the middle of the stone, so that none of those gives it away.
fn draw_stray(whole: [Fragment], riddle: Riddle, grade: Grade, edit rng: random.Rng) -> Fragment {
  others = riddles_of(grade).filter(other => other != riddle)
  marks = marks_for(others[rng.below(others.size)])
  middle = whole[1..whole.size - 1]
  size = middle[rng.below(middle.size)].marks.size
  start = 1 + rng.below(marks.size - size - 1)
  bottom = middle[rng.below(middle.size)].bottom
  top = middle[rng.below(middle.size)].top
  Fragment { bottom, marks: marks[start..start + size], top }
}

fn is_fit_for(recipe: Recipe, pieces: [Piece], answers: [Text]) -> Bool {
  if recipe.needs_unreadable and not can_be_unreadable(pieces, answers) { return false }

  // The word as it was broken is always accepted. If nothing else is, every accepted stack splits a
  // letter and leaves out the strays.
  [solution] = accepted_stacks(pieces, answers) else return false
  turned = solution.count(piece => not pieces.has(piece))
  0 < turned < solution.size
    and (not recipe.needs_decoy or has_decoy(pieces, solution.size, answers))
}

fn can_be_unreadable(pieces: [Piece], answers: [Text]) -> Bool {
  fitting_stacks([], pieces, stack => stack.size <= 2)
    .any(stack => judge(fragments_of(stack), answers) == :unreadable)
}

// A decoy is a whole stone that's wrong either way up. One with fewer fragments than the answer
// would fool nobody.
fn has_decoy(pieces: [Piece], size: Int, answers: [Text]) -> Bool {
  fitting_stacks([], pieces, stack => stack[0].fragment.bottom == :worn and stack.size <= size)
    .filter(stack => stack.size == size and stack.last()?.fragment.top == :worn)
    .map(stack => fragments_of(stack))
    .any(
      stack => judge(stack, answers) != :accepted
        and judge(stack.reversed().map(fragment => fragment.turned()), answers) != :accepted
    )
}
