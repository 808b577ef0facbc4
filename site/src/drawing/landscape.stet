// The hills behind the stone, and the grass in front of it.
import random

data Star { x: Int, y: Int, radius: F64 }

const stars: List<Star> = scatter_stars()

fn scatter_stars() -> List<Star> {
  var rng = random.new(7)
  List.filled_by(110, _ => Star {
    x: rng.below(1600),
    y: rng.below(560),
    radius: 0.5 + rng.float() * rng.float() * 1.4,
  })
}

// It's the hour before dawn, until the sun is up.
pub view Landscape(is_sun_up: Bool) {
  <div class="landscape" class.sun-up={is_sun_up} aria-hidden="true">
    <svg viewBox="0 0 1600 900" preserveAspectRatio="xMidYMax slice">
      <g class="stars">
        for at, star in stars key at { <circle cx={star.x} cy={star.y} r={star.radius}/> }
      </g>
      <circle class="sun" cx="930" cy="700" r="58"/>
      <path
        class="far"
        d="M0 610Q110 560 210 585T430 545Q500 505 570 550T790 615Q900 650 1010 605T1300 550T1600 590V900H0Z"
      />
      <path class="lake" d="M0 668H1600V900H0Z"/>
      <path
        class="near"
        d="M0 640Q170 600 340 660T700 730Q900 745 1090 715T1400 640Q1500 615 1600 635V900H0Z"
      />
    </svg>
    <svg class="ground" viewBox="0 0 1600 120" preserveAspectRatio="none">
      <path d="M0 50Q300 10 700 4T1600 44V120H0Z"/>
    </svg>
  </div>
}

// The grass round the foot of the stone. It's low in the middle, so that it hides no strokes.
pub view Tussock() {
  <svg class="tussock" viewBox="-150 -40 300 40" aria-hidden="true">
    for at, blade in blades key at {
      <path class.pale={at % 3 == 0} d={blade.path()}/>
    }
  </svg>
}

data Blade { x: Int, y: Int, height: Int, lean: Int }

fn Blade.path(self) -> Text {
  rise = "M{@x - 2} {@y}q0 {-@height / 2} {@lean} {-@height}"
  "{rise}Q{@x + 2} {@y - @height / 2} {@x + 2} {@y}Z"
}

const blades: List<Blade> = sow_grass()

fn sow_grass() -> List<Blade> {
  var rng = random.new(3)
  List.filled_by(130, at => {
    x = at * 2 - 130
    tallest = max(7, 38 - (x.abs() - 88).abs() * 3 / 4)
    Blade {
      x,
      y: rng.between(2, 9),
      height: rng.between(tallest / 2, tallest),
      lean: rng.between(-7, 10),
    }
  })
}
