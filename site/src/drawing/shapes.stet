// The geometry of a fragment. Here x is measured from the stone's edge, which runs up its middle,
// and y is measured up from the fragment's foot. The pictures flip y when they draw it.
import ../rules/fragment { End, Fragment, profile_points }
import ../rules/ogham { Mark }

// The height of the step that holds one mark.
pub const step = 20

// The bare stone between a worn end and the nearest step.
const worn_margin = 24

const half_width = 90
const profile_xs = [-90, -76, -62, -48, -24, 0, 24, 48, 62, 76, 90]
const worn_profile = [-40, -19, -10, -5, -1, 0, -2, -7, -13, -23, -41]

// How far a side bulges at each step, so that it isn't ruler straight.
const bulges = [2, -1, 3, 1, -2, 2, 0]

pub data Point { x: Int, y: Int }
pub data Line { from: Point, to: Point }

fn margin(end: End) -> Int {
  if end == :worn { worn_margin } else { 0 }
}

pub fn height(fragment: Fragment) -> Int {
  margin(fragment.bottom) + fragment.marks.size * step + margin(fragment.top)
}

// The height of the middle of a step.
pub fn step_height(fragment: Fragment, at: Int) -> Int {
  margin(fragment.bottom) + at * step + step / 2
}

// The top of the fragment, from left to right.
pub fn top_edge(fragment: Fragment) -> List<Point> {
  profile = if fragment.top is :broken(shape) { shape.profile } else { worn_profile }
  List.filled_by(profile_points, at => Point {
    x: profile_xs[at],
    y: height(fragment) + profile[at],
  })
}

// The bottom of the fragment, from left to right.
pub fn bottom_edge(fragment: Fragment) -> List<Point> {
  List.filled_by(profile_points, at => Point {
    x: profile_xs[at],
    y: if fragment.bottom is :broken(shape) {
      shape.profile[at]
    } else {
      -worn_profile[profile_points - 1 - at]
    },
  })
}

// The whole outline, clockwise from the top left corner.
pub fn outline(fragment: Fragment) -> List<Point> {
  // The corners of a break reach into the first and last steps, so only those between bulge.
  last = fragment.marks.size - 1
  var right: List<Point> = [], left: List<Point> = []
  for at in 1..last {
    bulge = bulges[at % bulges.size]
    right.push(Point { x: half_width + bulge, y: step_height(fragment, last - at) })
    left.push(Point { x: -half_width - bulge, y: step_height(fragment, at) })
  }

  top_edge(fragment) + right + bottom_edge(fragment).reversed() + left
}

// The cut that a mark makes, if any, when its step is at this height.
pub fn cut(mark: Mark, y: Int) -> Line? {
  (left, right, rise) = match mark {
    :blank => return none
    :right => (0, 36, 0)
    :left => (-36, 0, 0)
    :across => (-33, 33, 9)
    :notch => (-8, 8, 0)
  }

  Line { from: Point { x: left, y: y - rise }, to: Point { x: right, y: y + rise } }
}

// Points as SVG takes them, with y running down.
pub fn svg_points(points: [Point]) -> Text { points.map(point => "{point.x},{-point.y}").join(" ") }
