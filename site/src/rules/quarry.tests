// The quarry is finite, so these try every stone in it. They judge a stone by a slow model, which
// works on its written form and uses none of the page's rules.
import codec
import sha256
import ../testing/onlooker { read_strokes }
import ./fragment { notation }

// A fragment as it lies, such as "hill", ">>.o" and "saw". `at` is its position in the tray.
data Slab { at: Int, is_turned: Bool, bottom: Text, strokes: Text, top: Text }

fn slabs_of(puzzle: Puzzle) -> List<Slab> {
  List.filled_by(puzzle.fragments.size, at => {
    parts = notation(puzzle.fragments[at]).words().list().map(part => "{part}")
    Slab { at, is_turned: false, bottom: parts[0], strokes: parts[1], top: parts[2] }
  })
}

fn flip_end(end: Str) -> Str {
  match end {
    "hill" => "dale"
    "dale" => "hill"
    "horns" => "fangs"
    "fangs" => "horns"
    else => end
  }
}

fn flip_strokes(strokes: Str) -> Text {
  swapped = strokes.replace("<", "x").replace(">", "<").replace("x", ">")
  swapped.bytes.reversed().utf8_lossy()
}

fn flip(slab: Slab) -> Slab {
  Slab {
    at: slab.at,
    is_turned: not slab.is_turned,
    bottom: flip_end(slab.top),
    strokes: flip_strokes(slab.strokes),
    top: flip_end(slab.bottom),
  }
}

fn sits_on(lower: Slab, upper: Slab) -> Bool { lower.top != "worn" and lower.top == upper.bottom }

// Every stack whose joins all fit.
fn all_stacks(slabs: [Slab]) -> List<List<Slab>> {
  either_way = slabs + slabs.map(flip)
  var stacks: List<List<Slab>> = either_way.map(slab => [slab]), next = 0
  while next < stacks.size {
    below = copy stacks[next]
    for slab in either_way {
      if sits_on(below[below.size - 1], slab) and below.all(other => other.at != slab.at) {
        stacks.push(below + [slab])
      }
    }

    next += 1
  }

  stacks
}

fn says(stack: [Slab]) -> Text {
  read_strokes(stack.map(slab => slab.strokes).join("")).join("")
}

fn has_a_split_letter(stack: [Slab]) -> Bool {
  stack.sum(slab => read_strokes(slab.strokes).size)
    > read_strokes(stack.map(slab => slab.strokes).join("")).size
}

fn expect_as_promised(grade: Grade, puzzle: Puzzle) {
  [word] = puzzle.answers else panic("a quarry stone has one answer")
  slabs = slabs_of(puzzle)
  stacks = all_stacks(slabs)
  accepted = stacks.filter(stack => says(stack) == word)
  belonging = slabs.filter(slab => accepted.any(stack => stack.any(it => it.at == slab.at)))
  strays = slabs.filter(slab => not belonging.has(slab))

  expect accepted.size == 1
  expect match grade {
    :easy => word.size is 3 | 4 and slabs.size is 3 | 4 and strays.is_empty()
    :middling => word.size is 5 | 6 and slabs.size is 5 | 6 and strays.is_empty()
    :hard => word.size is 7 | 8 and slabs.size == 7 and strays.size is 1 | 2
  }

  for stack in accepted {
    expect has_a_split_letter(stack) and stack.size == belonging.size
    expect stack.any(slab => slab.is_turned) and stack.any(slab => not slab.is_turned)
  }

  expect grade == :easy
    or stacks.any(
      stack => stack.size == belonging.size
        and stack[0].bottom == "worn"
        and stack[stack.size - 1].top == "worn"
        and says(stack) != word
        and says(stack.reversed().map(flip)) != word
    )
  expect grade != :hard or stacks.any(stack => says(stack).contains("?"))

  either_way = belonging + belonging.map(flip)
  for stray in strays {
    expect either_way.any(it => sits_on(it, stray)) and either_way.any(it => sits_on(stray, it))
    expect belonging.any(it => it.strokes.size == stray.strokes.size)
  }

  // A stray has what any fragment has: readable strokes, and one blank between unlike ones.
  for slab in slabs {
    expect not slab.strokes.contains("..") and not says([slab]).contains("?")
    expect read_strokes(slab.strokes).size == slab.strokes.split('.').list().count(it => it != "")
  }
}

// The strokes of the fragments that belong, without their blanks, their order or their way up.
fn breaking_of(puzzle: Puzzle) -> List<Text> {
  solution = accepted_stacks(Board(puzzle.fragments).tray, puzzle.answers)[0]
  slabs_of(Puzzle { ..puzzle, fragments: fragments_of(solution) })
    .map(slab => slab.strokes.replace(".", ""))
    .map(strokes => copy min(strokes, flip_strokes(strokes)))
    .sorted()
}

fn stones_of(grade: Grade) -> List<Puzzle> {
  List.filled_by(500, at => puzzle_at(Address { grade, number: at + 1 }))
}

test "every quarry stone can be restored, and is all that its grade promises" {
  set_time_limit(120s)
  for grade in Grade.all {
    for stone in stones_of(grade) { expect_as_promised(grade, stone) }
  }
}

test "no word comes twice in 50 stones, or is ever broken in the same way again" {
  set_time_limit(120s)
  stones = stones_of(each(Grade.easy, Grade.middling, Grade.hard))
  for start in 0..=450 {
    expect Set.of(stones[start..start + 50].map(stone => stone.answers)).size == 50
  }

  expect Set.of(stones.map(stone => (stone.answers, breaking_of(stone)))).size == 500
}

fn written(stone: Puzzle) -> Text {
  "{stone.title}: {stone.clue} {stone.answers.join(" ")}: {stone.fragments.map(notation).join(", ")}"
}

// These were recorded when the quarry opened. People have these addresses, and their browsers have
// saved boards that name these fragments, so the record must never be changed to pass.
test "an address gives the stone that it always gave" {
  expect written(puzzle_at(Address { grade: :easy, number: 1 }))
    == "Easy 1: It makes honey. BEE: worn .>. saw, wave oo.o wave, worn .oo wave, saw ooo wave"
  expect written(puzzle_at(Address { grade: :hard, number: 37 }))
    == "Hard 37: The fastest animal on land. CHEETAH: worn .<<<< fangs, slope ooo. horns, "
      + "slope <.o.<. worn, horns oo.ooo slope, slope <<<<< slope, slope o.>. horns, "
      + "slope >>.oo horns"
}

test "all 1,500 addresses give the stones that they always gave" {
  set_time_limit(120s)
  stones = Grade.all.flat_map(grade => stones_of(grade)).map(written)
  expect codec.hex(sha256.sha256(stones.join("\n")))
    == "10905344b01b6b2f486c4ddb9897fd29cf19de184ee4431a92d536e65ab4f616"
}
