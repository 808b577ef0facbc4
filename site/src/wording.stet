// The sentences that the page builds from the state of a stone.
import ./rules/fragment { End, Fragment }
import ./rules/gift { Flaw, longest_clue, longest_word }
import ./rules/grades { Grade, stones_in_grade }
import ./rules/hints { Hint }
import ./rules/ogham { Mark, find_groups }
import ./rules/stack { count_misfits, groups_of, judge, reading_of }

pub fn describe_stack(stack: [Fragment], answers: [Text]) -> Text {
  match judge(stack, answers) {
    :accepted => "The breaks fit, and the word answers the clue."
    :unreadable => describe_long_groups(stack)
    :misfit => "{describe_misfits(stack, answers)} {describe_long_groups(stack)}".trim()
    :no_answer => describe_progress(stack)
  }
}

fn describe_misfits(stack: [Fragment], answers: [Text]) -> Text {
  misfits = count_misfits(stack).with_noun("join doesn't", "joins don't")
  if answers.has(reading_of(stack)) {
    "That's the word, but {misfits} fit."
  } else {
    "{misfits} fit."
  }
}

fn describe_long_groups(stack: [Fragment]) -> Text {
  long = groups_of(stack).filter(group => group.letter() is none)
  match long {
    [] => ""
    [only] => "A group of {only.strokes()} strokes is unreadable. No letter has more than five."
    else => "{long.size} groups are unreadable. No letter has more than five strokes."
  }
}

fn describe_progress(stack: [Fragment]) -> Text {
  if stack.is_empty() { return "Nothing is standing yet." }
  if stack.size == 1 { return "Find a fragment that fits this one." }
  is_whole = stack.first()?.bottom == :worn and stack.last()?.top == :worn
  if is_whole {
    "The stone is whole, but that doesn't answer the clue."
  } else {
    "The breaks fit so far."
  }
}

// A fragment in words, for someone who can't see its picture.
pub fn describe_fragment(fragment: Fragment) -> Text {
  var parts: List<Text> = [describe_end(fragment.bottom)], reached = 0
  for group in find_groups(fragment.marks) {
    if group.start > reached { parts.push("a gap") }
    parts.push("{group.strokes()} {describe_mark(group.mark)}")
    reached = group.end
  }

  if reached < fragment.marks.size { parts.push("a gap") }
  parts.push(describe_end(fragment.top))
  "From the bottom: {parts.join(", ")}."
}

fn describe_end(end: End) -> Text {
  if end is :broken(shape) { "{shape.name} break" } else { "worn end" }
}

pub table describe_mark(mark: Mark) -> Str {
  :right  => "to the right"
  :left   => "to the left"
  :across => "slanting across"
  :notch  => "notched on the edge"
  :blank  => "blank"
}

pub fn describe_hint(hint: Hint) -> Text {
  match hint {
    :turn(number) => "Fragment {number} is in the right place, but upside down."
    :take_off(number) => "Take fragment {number} off."
    :turn_stone => "The whole stone is upside down."
    :place(placing) => {
      place = if placing.on is some(below) { "on fragment {below}" } else { "at the bottom" }
      way_up = if placing.needs_turning { ", the other way up" } else { "" }
      "Fragment {placing.number} goes {place}{way_up}."
    }
  }
}

pub fn describe_finished(grade: Grade) -> Text {
  "All {stones_in_grade} {grade.name} stones are standing."
}

pub fn describe_flaw(flaw: Flaw) -> Text {
  match flaw {
    :no_such_letter(character) => describe_missing(character)
    :too_short => "Type a word of 2 to {longest_word} letters."
    :too_long => "A stone has room for only {longest_word} letters."
    :no_clue => "Now write a clue to it."
    :clue_too_long => "A clue can have at most {longest_clue} characters."
  }
}

fn describe_missing(character: Char) -> Text {
  stand_in = match character {
    'j' | 'y' => "I"
    'k' => "C"
    'p' => "B"
    'v' | 'w' => "F"
    'x' => "CS"
    else => return "Use a single word, with only the letters on the chart."
  }

  "These twenty letters have no {"{character}".upper_ascii()}. Try {stand_in} in its place."
}
