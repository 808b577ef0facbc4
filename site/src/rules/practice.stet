// The practice stones, in the order in which they teach the game.
import ./fragment { parse_fragment }
import ./puzzle { Puzzle }

pub const stones: List<Puzzle> = [
  Puzzle {
    title: "Three Pieces",
    clue: "It climbs over the hill each morning.",
    answers: ["SUN"],
    fragments: ["hill ooo. saw", "worn .>>>>. hill", "saw >>>>>. worn"].map(parse_fragment),
    advice: "Stack the fragments so that their breaks fit. The strokes are read from the ground up.",
    afterword: "In Irish, the sun is grian.",
  },
  Puzzle {
    title: "Head over Heels",
    clue: "It carries you out to the islands.",
    answers: ["BOAT"],
    fragments: ["worn .>>> slope", "horns o. slope", "fangs .oo.<. worn"].map(parse_fragment),
    advice: "Some of these lie upside down. Turn one over, and its strokes change sides.",
    afterword: "In Irish, a boat is bád.",
  },
  Puzzle {
    title: "The Split Letter",
    clue: "It keeps the island green.",
    answers: ["RAIN"],
    fragments: ["hill ooo.>> saw", "wave ///. worn", "saw >>>. worn", "wave //.o.oo hill"].map(
      parse_fragment
    ),
    advice: "These breaks run through letters. Like strokes that meet at a join are one letter.",
    afterword: "Irish has many words for rain. Two of them are báisteach and fearthainn.",
  },
  Puzzle {
    title: "Every Break Alike",
    clue: "It has whiskers, and basks on the rocks.",
    answers: ["SEAL"],
    fragments: ["saw oo.< saw", "saw .>>. worn", "saw oo.o saw", "saw <<<. worn"].map(
      parse_fragment
    ),
    advice: "Any of these breaks fits any other, so only the strokes can guide you.",
    afterword: "In Irish, a seal is rón.",
  },
  Puzzle {
    title: "Either Way Up",
    clue: "It sheds its antlers every spring.",
    answers: ["DEER"],
    fragments: [
      "slope o.ooo fangs", "worn ./// fangs", "fangs o.>>. worn", "fangs //.ooo slope",
    ].map(parse_fragment),
    advice: "This stone has a word on it whichever way up it stands. Only one answers the clue.",
    afterword: "In Irish, a deer is fia. Upside down, this one dances a reel.",
  },
  Puzzle {
    title: "One Too Many",
    clue: "A blackbird has one, and so does a bard.",
    answers: ["SONG"],
    fragments: [
      "slope //.o slope", "hill >>.oo saw", "worn .>> hill", "worn ./ slope", "hill >>.o slope",
    ].map(parse_fragment),
    advice: "One fragment is from another stone. Remember that NG is a single letter.",
    afterword: "In Irish, a song is amhrán.",
  },
  Puzzle {
    title: "Two Trees",
    clue: "A tree of the riverbank, or a tree of the hedge.",
    answers: ["ALDER", "ELDER"],
    fragments: [
      "wave oo./// fangs", "wave o. worn", "wave ooo wave", "hill >.<<. wave", "fangs //. worn",
      "wave oo.> hill",
    ].map(parse_fragment),
    advice: "This clue has two answers, and either will do. One leaves a fragment over.",
    afterword: "The letter F is named fearn, the alder. The elder is trom.",
  },
  Puzzle {
    title: "A Clean Grain",
    clue: "It fishes all day, standing on one leg.",
    answers: ["HERON"],
    fragments: [
      "slope <<.oo slope", "slope ///. slope", "worn .<<< slope", "slope //. slope",
      "slope oooo.>. worn",
    ].map(parse_fragment),
    advice: "Every break fits again. Take care, since more than five strokes together can't be read.",
    afterword: "In Irish, a heron is corr réisc.",
  },
  Puzzle {
    title: "Two Beasts",
    clue: "A fierce beast that once roamed Ireland's woods.",
    answers: ["BOAR", "BEAR"],
    fragments: [
      "saw /// hill", "horns oo horns", "horns o.<. worn", "hill //. worn", "saw .o.o horns",
    ].map(parse_fragment),
    advice: "Two notches are all that tell these beasts apart. Can you raise them both?",
    afterword: "In Irish, a boar is torc and a bear is béar.",
  },
  Puzzle {
    title: "The Well of Wisdom",
    clue: "Nine of these trees dropped their nuts into the well of wisdom.",
    answers: ["HAZEL"],
    fragments: [
      "saw <.o hill", "saw o.<< dale", "dale ///. saw", "worn .< saw", "hill /.o.>. worn",
      "saw ooo dale",
    ].map(parse_fragment),
    advice: "One fragment is a stray, and its breaks fit all too well.",
    afterword: "The letter C is named coll, the hazel.",
  },
  Puzzle {
    title: "The Burnt Thumb",
    clue: "Fionn burned his thumb on this fish, and knew everything.",
    answers: ["SALMON"],
    fragments: [
      "fangs /.< wave", "wave <.oo horns", "wave >>>. worn", "wave <.o.< fangs", "wave .// horns",
      "fangs <<<. worn", "horns .oo.>> wave",
    ].map(parse_fragment),
    advice: "Two fragments are strays. Try working out the strokes of the word first.",
    afterword: "In Irish, a salmon is bradán. This one had eaten the nuts from the well.",
  },
  Puzzle {
    title: "The Tall Stone",
    clue: "What a stone is, when it's raised to keep a name from being forgotten.",
    answers: ["MEMORIAL"],
    fragments: [
      "hill ooo saw", "dale ./.oo saw", "saw o.o saw", "worn .<<. saw", "hill oo.// saw",
      "saw oo./. worn", "dale o./// saw",
    ].map(parse_fragment),
    advice: "There are eight letters and seven fragments. Every one of them belongs.",
    afterword: "Some four hundred real ogham stones survive, and most of them record a person's name.",
  },
]
