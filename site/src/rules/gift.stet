// A stone that someone has carved for a friend, and the link that carries it.
import codec
import random
import unicode
import ./breaking { is_scattering, scatter, shatter }
import ./carving { carve, text_of }
import ./fragment { Fragment }
import ./ogham { Letter }
import ./puzzle { Puzzle }
import ./stack { is_right }
import ./typing { letters_of }

// A longer word would make a stone too tall to see.
pub const longest_word = 10
pub const longest_clue = 100

pub type Gift { letters: List<Letter>, clue: Text } where 2 <= letters.size <= longest_word

pub type Flaw = no_such_letter(Char) | too_short | too_long | no_clue | clue_too_long

pub fn Gift.new(word: Str, clue: Str) -> Gift {
  // No word of the right length is turned away, whatever its letters are. The limits are bare
  // numbers on purpose, so that a change to longest_word or longest_clue can't pass unnoticed.
  claim if letters_of(word) returns typed {
    succeeds == (2 <= typed.size <= 10 and 1 <= unicode.trim(clue).char_count() <= 100)
      and (if succeeds { result.letters == typed })
  }

  letters = letters_of(word) catch missing { fail Flaw.no_such_letter(missing.character) }
  if letters.size < 2 { fail Flaw.too_short }
  if letters.size > longest_word { fail Flaw.too_long }
  trimmed = unicode.trim(clue)
  if trimmed.is_empty() { fail Flaw.no_clue }
  if trimmed.char_count() > longest_clue { fail Flaw.clue_too_long }
  Gift { letters, clue: trimmed }
}

// The encoding keeps the word from being seen at a glance. It's no secret. The newline at the end
// shows that the link hasn't been cut short.
pub fn Gift.code(self) -> Text { codec.base64_url("{text_of(@letters)}:{@clue}\n") }

pub fn from_code(code: Str) -> Gift? {
  bytes = try codec.from_base64(code)
  (word, clue) = (try bytes.utf8()).cut(':')
  Gift(word, try (try clue).strip_suffix("\n")) catch _ { return none }
}

// A gift always breaks in the same way, so that its carver and their friend see the same puzzle.
pub fn Gift.puzzle(self) -> Puzzle {
  claim never panics
  claim result.answers == [text_of(@letters)] and result.clue == @clue

  // This is a bare number on purpose, so that the promise doesn't follow breaking.stet's limit.
  claim result.fragments.size <= 7

  // Nobody is sent a stone that can't be restored.
  claim any stack: List<Fragment> {
    is_scattering(result.fragments, stack) and is_right(stack, result.answers)
  }

  var rng = random.new(@code().bytes.sum(byte => Int(byte)))
  Puzzle {
    title: "Carved for You",
    clue: @clue,
    answers: [text_of(@letters)],
    fragments: scatter(shatter(carve(@letters), edit rng), edit rng),
    advice: "Someone carved this stone, and then broke it. Stack it up, and read from the ground.",
    afterword: "That's what they carved. Why not send one back?",
  }
}
