import ./rules/fragment { parse_fragment }

fn describe(notations: [Str]) -> Text { describe_stack(notations.map(parse_fragment), ["SUN"]) }

test "an unreadable group is named even while a join doesn't fit" {
  expect describe(["worn .ooo hill", "saw oooo. worn"])
    == "1 join doesn't fit. A group of 7 strokes is unreadable. No letter has more than five."
}

test "several unreadable groups are counted" {
  expect describe(["worn .ooo hill", "hill ooo.>>> saw", "saw >>>.o. worn"])
    == "2 groups are unreadable. No letter has more than five strokes."
}

test "each letter that ogham lacks has a stand-in" {
  (missing, stand_in) =
    each(("J", "I"), ("K", "C"), ("P", "B"), ("V", "F"), ("W", "F"), ("X", "CS"), ("Y", "I"))
  expect describe_flaw(:no_such_letter(Char(missing.lower_ascii()[0])))
    == "These twenty letters have no {missing}. Try {stand_in} in its place."
}
