// The quarry's words. A stone's number picks its word by position, and strays are taken from the
// others, so adding, moving or changing one would change the stones that people already have.
import ./grades { Grade }

pub data Riddle { word: Str, clue: Str }

pub fn riddles_of(grade: Grade) -> [Riddle] {
  match grade {
    :easy => easy
    :middling => middling
    :hard => hard
  }
}

const easy: List<Riddle> = [
  Riddle { word: "BEE", clue: "It makes honey." },
  Riddle { word: "MOON", clue: "It waxes and wanes in the night sky." },
  Riddle { word: "FISH", clue: "It has fins, scales and gills." },
  Riddle { word: "NET", clue: "A tennis ball has to go over it." },
  Riddle { word: "DOOR", clue: "You knock on it before you go in." },
  Riddle { word: "TREE", clue: "It has roots, a trunk and branches." },
  Riddle { word: "ICE", clue: "Water, frozen solid." },
  Riddle { word: "STAR", clue: "It twinkles in the night sky." },
  Riddle { word: "FROG", clue: "It hops and croaks, and was once a tadpole." },
  Riddle { word: "HEN", clue: "She clucks, and lays eggs." },
  Riddle { word: "SALT", clue: "It stands beside the pepper." },
  Riddle { word: "BELL", clue: "It hangs in a steeple, and tolls." },
  Riddle { word: "EAR", clue: "You listen with it." },
  Riddle { word: "NEST", clue: "A bird builds it to hold her eggs." },
  Riddle { word: "LION", clue: "The big cat with a mane." },
  Riddle { word: "RING", clue: "A band of gold for a finger." },
  Riddle { word: "TEN", clue: "One more than nine." },
  Riddle { word: "DRUM", clue: "You beat it with sticks to keep time." },
  Riddle { word: "LEAF", clue: "It's green on the branch, and falls in autumn." },
  Riddle { word: "CAR", clue: "It has four wheels, and you park it in a garage." },
  Riddle { word: "FIRE", clue: "There's no smoke without it." },
  Riddle { word: "SHOE", clue: "It has a sole, a heel and laces, and ends below the ankle." },
  Riddle { word: "ANT", clue: "A tiny insect that lives in a hill and raids picnics." },
  Riddle { word: "ROSE", clue: "The thorny flower of Valentine's Day." },
  Riddle { word: "CRAB", clue: "It has pincers, and walks sideways." },
  Riddle { word: "TOE", clue: "One of five on each foot." },
  Riddle { word: "SAND", clue: "It runs through an hourglass." },
  Riddle { word: "IRON", clue: "You press the creases out of a shirt with it." },
  Riddle { word: "EEL", clue: "A long, slippery fish that looks like a snake." },
  Riddle { word: "TENT", clue: "A camper pitches it, and sleeps in it." },
  Riddle { word: "NOSE", clue: "You smell with it." },
  Riddle { word: "RED", clue: "The color of a ripe strawberry." },
  Riddle { word: "ROOF", clue: "The top of a house, made of slates or thatch." },
  Riddle { word: "BONE", clue: "A dog buries it, and a skeleton has many." },
  Riddle { word: "NUT", clue: "It screws onto a bolt." },
  Riddle { word: "RICE", clue: "The grain that grows in a paddy." },
  Riddle { word: "COIN", clue: "Toss it for heads or tails." },
  Riddle { word: "SEA", clue: "The salt water that lies round an island." },
  Riddle { word: "HAND", clue: "It has a palm, a thumb and four fingers." },
  Riddle { word: "BLUE", clue: "The color of a clear sky." },
  Riddle { word: "TIE", clue: "It's knotted under a shirt's collar, to go with a suit." },
  Riddle { word: "GATE", clue: "It swings open to let you through a fence." },
  Riddle { word: "SEED", clue: "You sow it, and a plant grows." },
  Riddle { word: "RIB", clue: "One of the bones in the cage round your lungs." },
  Riddle { word: "TAIL", clue: "A happy dog wags it." },
  Riddle { word: "COMB", clue: "It has teeth, and tidies your hair." },
  Riddle { word: "CHIN", clue: "The part of your face below your mouth." },
  Riddle { word: "FOUR", clue: "How many sides a square has." },
  Riddle { word: "EAST", clue: "Where the sun rises." },
  Riddle { word: "CORN", clue: "Its yellow kernels grow on a cob." },
]

const middling: List<Riddle> = [
  Riddle { word: "HORSE", clue: "A jockey rides it." },
  Riddle { word: "CANDLE", clue: "It's made of wax, and has a wick." },
  Riddle { word: "BREAD", clue: "It's baked as a loaf, and eaten in slices." },
  Riddle { word: "ISLAND", clue: "It has water on every side, as Ireland does." },
  Riddle { word: "TIGER", clue: "The big cat with stripes." },
  Riddle { word: "ORANGE", clue: "A fruit, and the color between red and yellow." },
  Riddle { word: "CLOUD", clue: "It drifts across the sky, and may bring rain." },
  Riddle { word: "BRIDGE", clue: "It carries a road over a river." },
  Riddle { word: "MOUSE", clue: "It squeaks, and runs from the cat." },
  Riddle { word: "CASTLE", clue: "It has turrets, a moat and a drawbridge." },
  Riddle { word: "LEMON", clue: "A sour yellow fruit." },
  Riddle { word: "RABBIT", clue: "It has long ears, and lives in a warren." },
  Riddle { word: "TRAIN", clue: "It runs on rails, from station to station." },
  Riddle { word: "CHEESE", clue: "Cheddar is one kind, and Brie is another." },
  Riddle { word: "ONION", clue: "It has layers, and chopping it makes you cry." },
  Riddle { word: "LADDER", clue: "You climb its rungs." },
  Riddle { word: "SNAIL", clue: "It's slow and slimy, and carries its home on its back." },
  Riddle { word: "BUTTER", clue: "It's churned from cream, and spread on bread." },
  Riddle { word: "QUEEN", clue: "The wife of a king." },
  Riddle { word: "CARROT", clue: "An orange root that makes a snowman's nose." },
  Riddle { word: "GRASS", clue: "A lawn is made of it." },
  Riddle { word: "MIRROR", clue: "Look into it, and you see yourself." },
  Riddle { word: "ZEBRA", clue: "It looks like a horse in black and white stripes." },
  Riddle { word: "NEEDLE", clue: "It has an eye for the thread." },
  Riddle { word: "OCEAN", clue: "The Atlantic is one, and so is the Pacific." },
  Riddle { word: "SCHOOL", clue: "Where children go for their lessons." },
  Riddle { word: "SUGAR", clue: "It comes from cane or beet, and sweetens your tea." },
  Riddle { word: "DRAGON", clue: "A winged beast of legend that breathes fire." },
  Riddle { word: "HEART", clue: "It beats in your chest." },
  Riddle { word: "HAMMER", clue: "You drive in nails with it." },
  Riddle { word: "ROBIN", clue: "A small bird with a red breast." },
  Riddle { word: "SUMMER", clue: "The season between spring and autumn." },
  Riddle { word: "CHAIR", clue: "A seat for one, with four legs and a back." },
  Riddle { word: "BOTTLE", clue: "It has a neck and a cork, and holds wine." },
  Riddle { word: "SCARF", clue: "You wrap it round your neck in winter." },
  Riddle { word: "FINGER", clue: "You point with it, or wear a ring on it." },
  Riddle { word: "CHESS", clue: "The game that ends in checkmate." },
  Riddle { word: "DESERT", clue: "The Sahara is one." },
  Riddle { word: "ACORN", clue: "An oak grows from it." },
  Riddle { word: "SADDLE", clue: "A rider's leather seat." },
  Riddle { word: "NIGHT", clue: "The dark hours from dusk to dawn." },
  Riddle { word: "COFFEE", clue: "A hot drink that's made from roasted beans." },
  Riddle { word: "FLUTE", clue: "A silver pipe that's held sideways in an orchestra." },
  Riddle { word: "BANANA", clue: "A long yellow fruit that grows in bunches." },
  Riddle { word: "NURSE", clue: "Florence Nightingale was one." },
  Riddle { word: "GARDEN", clue: "Where flowers and vegetables are grown, behind a house." },
  Riddle { word: "TOAST", clue: "A slice of bread, browned for breakfast." },
  Riddle { word: "FOREST", clue: "A great stretch of trees, such as Sherwood." },
  Riddle { word: "EAGLE", clue: "A great bird of prey, which may be golden or bald." },
  Riddle { word: "BRUSH", clue: "A painter's tool, with bristles." },
]

const hard: List<Riddle> = [
  Riddle { word: "THUNDER", clue: "The rumble that follows lightning." },
  Riddle { word: "UMBRELLA", clue: "You put it up to keep off the rain." },
  Riddle { word: "LOBSTER", clue: "A big shellfish with claws, which turns red when it's boiled." },
  Riddle { word: "MOUNTAIN", clue: "Everest is the highest one." },
  Riddle { word: "FEATHER", clue: "It falls from a bird's wing, and can be cut into a quill." },
  Riddle { word: "CALENDAR", clue: "It hangs on the wall, and shows the days and months." },
  Riddle { word: "GIRAFFE", clue: "The animal with the longest neck." },
  Riddle { word: "MUSHROOM", clue: "A fungus with a cap, which is good to eat." },
  Riddle { word: "TEACHER", clue: "The one who stands at the front of the class." },
  Riddle { word: "TRIANGLE", clue: "A shape with three sides." },
  Riddle { word: "DIAMOND", clue: "The hardest of all gems." },
  Riddle { word: "HEDGEHOG", clue: "A small, prickly animal that rolls into a ball." },
  Riddle { word: "MORNING", clue: "The part of the day before noon." },
  Riddle { word: "SHOULDER", clue: "The joint at the top of your arm." },
  Riddle { word: "OSTRICH", clue: "The biggest bird, which runs but can't fly." },
  Riddle { word: "DAFFODIL", clue: "A yellow spring flower with a trumpet." },
  Riddle { word: "TRACTOR", clue: "A farmer drives it to pull a plow." },
  Riddle { word: "MIDNIGHT", clue: "The hour when one day ends and the next begins." },
  Riddle { word: "COCONUT", clue: "It falls from a palm, and has milk inside its hairy shell." },
  Riddle { word: "FOOTBALL", clue: "What most of the world calls soccer." },
  Riddle { word: "DENTIST", clue: "The one who gives you a filling." },
  Riddle { word: "CUCUMBER", clue: "It's long and green, and you can be as cool as one." },
  Riddle { word: "MERMAID", clue: "She's half woman and half fish." },
  Riddle { word: "FLAMINGO", clue: "A tall pink bird that stands on one leg." },
  Riddle { word: "LANTERN", clue: "A light in a glass case, which is carried by a handle." },
  Riddle { word: "DAUGHTER", clue: "A princess is this to a king." },
  Riddle { word: "GORILLA", clue: "The biggest of the apes." },
  Riddle { word: "LEMONADE", clue: "A sweet drink that's made from a sour yellow fruit." },
  Riddle { word: "CEILING", clue: "The top of a room, across from the floor." },
  Riddle { word: "THOUSAND", clue: "Ten times a hundred." },
  Riddle { word: "ORCHARD", clue: "A field of apple trees." },
  Riddle { word: "BRACELET", clue: "A piece of jewelry for the wrist." },
  Riddle { word: "SAUSAGE", clue: "Minced meat in a skin, as in a hot dog." },
  Riddle { word: "DECEMBER", clue: "The last month of the year." },
  Riddle { word: "ICEBERG", clue: "The Titanic struck one." },
  Riddle { word: "MAGICIAN", clue: "The one who pulls a rabbit out of a hat." },
  Riddle { word: "CHEETAH", clue: "The fastest animal on land." },
  Riddle { word: "MATTRESS", clue: "The thick, springy part of a bed, under the sheet." },
  Riddle { word: "BUTCHER", clue: "The shopkeeper who sells meat." },
  Riddle { word: "MARATHON", clue: "A race of just over twenty-six miles." },
  Riddle { word: "EQUATOR", clue: "The line round the middle of the earth." },
  Riddle { word: "SHOELACE", clue: "You tie it in a bow to keep a sneaker on." },
  Riddle { word: "MUSTARD", clue: "A hot yellow paste that goes with ham." },
  Riddle { word: "GOLDFISH", clue: "An orange pet that swims round a bowl." },
  Riddle { word: "ANTLERS", clue: "A stag has a pair on his head." },
  Riddle { word: "HEADACHE", clue: "A pain behind the brow, for which you might take an aspirin." },
  Riddle { word: "OCTOBER", clue: "The month that ends with Halloween." },
  Riddle { word: "DOORBELL", clue: "A visitor presses it to say that they've come." },
  Riddle { word: "SUNDIAL", clue: "It tells the time by a shadow." },
  Riddle { word: "LETTUCE", clue: "The leaves in a green salad, such as romaine." },
]
