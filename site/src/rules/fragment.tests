fn notations_fit(lower: Str, upper: Str) -> Bool {
  fits(parse_fragment(lower), parse_fragment(upper))
}

test "turning a fragment over reverses its marks, swaps their sides and swaps its ends" {
  expect parse_fragment("worn .>>.o/< hill").turned() == parse_fragment("dale >/o.<<. worn")
  expect parse_fragment("saw ooo horns").turned() == parse_fragment("fangs ooo saw")
}

test "a break fits only its own shape" {
  expect notations_fit("worn .> hill", "hill >. worn")
  expect not notations_fit("worn .> hill", "dale >. worn")
  expect not notations_fit("hill >. worn", "worn .> hill")
  expect not notations_fit("hill >. worn", "hill >. worn")
}

fn end_name(end: End) -> Text {
  if end is :broken(shape) { shape.name } else { "worn" }
}

// Writes a fragment as `parse_fragment` reads it.
pub fn notation(fragment: Fragment) -> Text {
  marks = fragment.marks.map(mark => "{Char(".></o"[Int(mark)])}").join("")
  "{end_name(fragment.bottom)} {marks} {end_name(fragment.top)}"
}
