import ./fragment { parse_fragment }

test "scattering gives every order, with each fragment either way up" {
  fragments = ["worn .> hill", "hill o< saw", "saw /. worn"].map(parse_fragment)
  var seen = Set<List<Fragment>>()
  for seed in 0..1000 {
    var rng = random.new(seed)
    seen.add(scatter(fragments, edit rng))
  }

  expect seen.size == 6 * 8
}
