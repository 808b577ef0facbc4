import ./fragment { Fragment }
import ./stack { judge, reading_of }

// An accepted stack and its word. Progress is kept for good, so it takes nothing less.
pub type Restoration { stack: List<Fragment>, answers: List<Text>, pub readonly word: Text }
  claim judge(@stack, @answers) == :accepted and @word == reading_of(@stack)

pub fn Restoration.of(stack: [Fragment], answers: [Text]) -> Restoration? {
  claim (result is not none) == (judge(stack, answers) == :accepted)
  claim if result is some(made) { made.stack == stack and made.answers == answers }

  if judge(stack, answers) != :accepted { return none }
  Restoration { stack, answers, word: reading_of(stack) }
}
