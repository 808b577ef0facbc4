// The hills behind the stone.
import random

data Star { x: Int, y: Int, radius: F64 }

const stars: List<Star> = scatter_stars()

fn scatter_stars() -> List<Star> {
  var rng = random.new(7)
  List.filled_by(110, _ => Star {
    x: rng.below(1600),
    y: rng.below(560),
    radius: 0.5 + rng.float() * rng.float() * 1.4,
  })
}

// It's the hour before dawn, until the sun is up.
pub view Landscape(is_sun_up: Bool) {
  <div class="landscape" class.sun-up={is_sun_up} aria-hidden="true">
    <svg viewBox="0 0 1600 900" preserveAspectRatio="xMidYMax slice">
      <g class="stars">
        for at, star in stars key at { <circle cx={star.x} cy={star.y} r={star.radius}/> }
      </g>
      <circle class="sun" cx="930" cy="700" r="58"/>
      <path
        class="far"
        d="M0 610Q110 560 210 585T430 545Q500 505 570 550T790 615Q900 650 1010 605T1300 550T1600 590V900H0Z"
      />
      <path class="lake" d="M0 668H1600V900H0Z"/>
      <path
        class="near"
        d="M0 640Q170 600 340 660T700 730Q900 745 1090 715T1400 640Q1500 615 1600 635V900H0Z"
      />
    </svg>
    <svg class="ground" viewBox="0 0 1600 120" preserveAspectRatio="none">
      <path d="M0 50Q300 10 700 4T1600 44V120H0Z"/>
    </svg>
  </div>
}
