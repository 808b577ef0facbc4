import ../rules/fragment { Break, fits, parse_fragment }
import ../rules/stack { reading_of }

test "two breaks always touch, and leave a plain gap exactly when they don't fit" (
  below: Break,
  above: Break,
) {
  lower = Fragment { bottom: :worn, marks: [:blank, :notch], top: :broken(below) }
  upper = Fragment { bottom: :broken(above), marks: [:notch, :blank], top: :worn }
  gaps =
    List.filled_by(profile_points, at => above.profile[at] + lift(lower, upper) - below.profile[at])
  expect gaps.min() == 0
  expect if fits(lower, upper) { gaps.max() == 0 } else { gaps.any(gap => gap >= 20) }
}

test "a split letter's bracket runs through the join, and is labeled once" {
  stack = ["worn .o.>> hill", "hill >>>. worn"].map(parse_fragment)
  spans = [0, 1].map(at => brackets(stack, at).map(it => (it.bottom, it.top, it.label_height)))
  expect spans[0] == [(48, 60, some(54)), (88, 124, none)]
  expect spans[1] == [(0, 56, some(10))]
}

test "the labels spell the reading" (stack: List<Fragment>) {
  var labels = ""
  for position in 0..stack.size {
    for bracket in brackets(stack, position) {
      if bracket.label_height is not none { labels.add(bracket.group.text()) }
    }
  }

  expect labels == reading_of(stack)
}

test "two labels in one column are at least two steps apart" (stack: List<Fragment>) {
  var labels = List<(Bool, Int)>(), foot = 0
  for position, fragment in stack {
    if position > 0 { foot += lift(stack[position - 1], fragment) }
    for bracket in brackets(stack, position) {
      y = foot + (bracket.label_height else continue)
      expect labels.all(
        ((is_outer, below)) => is_outer != bracket.is_label_outer or y - below >= 40
      )
      labels.push((bracket.is_label_outer, y))
    }

    foot += height(fragment)
  }
}

test "a label is moved out only when it has to be" {
  stack = [parse_fragment("worn .o./></.oo>>o. worn")]
  expect brackets(stack, 0).map(it => it.is_label_outer)
    == [false, false, true, false, true, false, false, true]
}
