// What easy, middling and hard are. quarry.stet makes its stones from these, so changing any number
// or Bool here would change the stones that people already have. riddles.stet has their words.
import ./grades { Grade }

pub data Recipe {
  title: Str,

  // The quarry shows the summary, and each stone shows the advice under its clue.
  summary: Str,
  advice: Str,

  // How many parts the word is broken into, and how many steps the thinnest of them may have.
  fewest_parts: Int,
  most_parts: Int,
  thinnest_part: Int,

  // Strays are added until there are this many fragments. With none, every fragment belongs.
  size_with_strays: Int?,

  // Whether some fitting stack has to be whole but wrong, and whether some has to show "?".
  needs_decoy: Bool,
  needs_unreadable: Bool,
}

const easy = Recipe {
  title: "Easy",
  summary: "Words of 3 or 4 letters, in 3 or 4 fragments.",
  advice: "Every fragment belongs, but some lie upside down.",
  fewest_parts: 3,
  most_parts: 4,
  thinnest_part: 3,
  size_with_strays: none,
  needs_decoy: false,
  needs_unreadable: false,
}

const middling = Recipe {
  title: "Middling",
  summary: "Words of 5 or 6 letters, whose breaks fit in more than one way.",
  advice: "Every fragment belongs, but the breaks fit in more than one way.",
  fewest_parts: 5,
  most_parts: 6,
  thinnest_part: 3,
  size_with_strays: none,
  needs_decoy: true,
  needs_unreadable: false,
}

const hard = Recipe {
  title: "Hard",
  summary: "Words of 7 or 8 letters, with strays among the fragments.",
  advice: "There are strays among these: one or two fragments are from other stones.",
  fewest_parts: 5,
  most_parts: 6,

  // A hard stone is drawn smaller, and each fragment still has to be as tall as its buttons.
  thinnest_part: 4,
  size_with_strays: 7,
  needs_decoy: true,
  needs_unreadable: true,
}

pub fn recipe_for(grade: Grade) -> Recipe {
  match grade {
    :easy => easy
    :middling => middling
    :hard => hard
  }
}
