// Reads a word that has been typed, as ogham letters.
import unicode
import ./ogham { Letter }

pub type NoSuchLetter { pub character: Char }

// Case and the Irish accents are ignored, and NG is taken as the one letter.
pub fn letters_of(word: Str) -> List<Letter> {
  var letters: List<Letter> = []
  for character in unicode.nfc(unicode.lower(unicode.trim(word))).chars {
    letter = Letter.from_name("{unaccented(character)}") else fail NoSuchLetter { character }
    if letter == :g and letters.last() == :n {
      letters[letters.size - 1] = :ng
    } else {
      letters.push(letter)
    }
  }

  letters
}

fn unaccented(character: Char) -> Char {
  match character {
    'á' => 'a'
    'é' => 'e'
    'í' => 'i'
    'ó' => 'o'
    'ú' => 'u'
    else => character
  }
}
