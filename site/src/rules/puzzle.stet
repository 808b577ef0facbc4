import ./fragment { Fragment }

// `fragments` are as the player first finds them. `advice` is shown under the clue, and
// `afterword` once the stone is restored.
pub data Puzzle {
  title: Text,
  clue: Text,
  answers: List<Text>,
  fragments: List<Fragment>,
  advice: Text,
  afterword: Text,
}
