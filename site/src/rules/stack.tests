import ./fragment { parse_fragment }

fn stack(notations: [Str]) -> List<Fragment> { notations.map(parse_fragment) }

test "strokes merge across a join unless a blank or another kind is between them" {
  expect reading_of(stack(["worn .>> hill", "hill >. worn"])) == "F"
  expect reading_of(stack(["worn .>>. hill", "hill >. worn"])) == "LB"
  expect reading_of(stack(["worn .>> hill", "hill <. worn"])) == "LH"
  expect reading_of(stack(["hill >>. worn", "worn .> hill"])) == "LB"
  expect reading_of(stack(["worn .o hill", "hill oo saw", "saw oo./. worn"])) == "IM"
}

test "a join can make a group that's too long, and that's never read as two letters" {
  joined = stack(["worn .>>> hill", "hill >>>. worn"])
  expect reading_of(joined) == "?"
  expect judge(joined, ["FF", "NB", "BN", "?"]) == :unreadable
}

test "a whole stone says something else upside down" {
  deer = parse_fragment("worn .<<.oooo.oooo./////. worn")
  expect reading_of([deer]) == "DEER"
  expect reading_of([deer.turned()]) == "REEL"
}

test "the right word isn't accepted while a break doesn't fit" {
  expect judge(stack(["worn .o hill", "dale <. worn"]), ["AH"]) == :misfit
  expect judge(stack(["worn .o hill", "hill <. worn"]), ["AH"]) == :accepted
}

test "any answer is accepted, however it's put together, and nothing else is" {
  answers: List<Text> = ["SING", "SANG"]
  expect judge(stack(["worn .>>>>.o.///. worn"]), answers) == :accepted
  expect judge(stack(["saw >>>>ooo hill", "hill oo>>>>>// wave"]), answers) == :accepted
  expect judge(stack(["worn .>>>>.oo.///. worn"]), answers) == :no_answer
  expect judge([], answers) == :no_answer
}

// This reads as a person would, by counting strokes, and shares no tables with the page.
fn read_slowly(fragments: [Fragment]) -> Text {
  var line = ""
  for fragment in fragments {
    for mark in fragment.marks {
      symbol = ".><Xo"[Int(mark)]
      if line.bytes.last() != symbol { line.push(' ') }
      line.push(symbol)
    }
  }

  var reading = ""
  for run in line.words() {
    family = match run[0] {
      '>' => "B L F S N"
      '<' => "H D T C Q"
      'X' => "M G NG Z R"
      'o' => "A O U E I"
      else => continue
    }

    reading.add(family.words().list().get(run.size - 1) else "?")
  }

  reading
}

test "the reading is what counting the strokes gives" (runs: List<List<(Mark, u8)>>) {
  fragments = runs.map(pairs => Fragment {
    bottom: :broken(:saw),
    marks: pairs.flat_map(((mark, count)) => List.filled(count % 8, mark)),
    top: :broken(:saw),
  })

  expect reading_of(fragments) == read_slowly(fragments)
}
