// A piece of the stone, the shapes of its ends, and what turning it over does.
import ./ogham { Mark, parse_marks }

pub const profile_points = 11

// The shape of a break is its height at each of some points, from left to right. They all follow
// the stone's grain in the middle, where the strokes are, and differ at the sides.
pub table Break | profile: [Int; 11] {
  slope         | [-19, -16, -10, -7, -3, 0, 3, 7, 10, 16, 19]
  wave          | [16, 14, 4, -7, -3, 0, 3, 7, -4, -14, -16]
  saw           | [6, -18, 8, -7, -3, 0, 3, 7, -8, 18, -6]
  hill          | [-19, -16, -10, -7, -3, 0, 3, 7, -4, -14, -18]
  dale          | [18, 14, 4, -7, -3, 0, 3, 7, 10, 16, 19]
  horns         | [-6, 17, -4, -7, -3, 0, 3, 7, 1, 19, -4]
  fangs         | [4, -19, -1, -7, -3, 0, 3, 7, 4, -17, 6]
}

// What the break looks like upside down.
pub fn Break.turned(self) -> Break {
  claim every at in 0..profile_points { result.profile[at] == -@profile[profile_points - 1 - at] }

  match self {
    :hill => :dale
    :dale => :hill
    :horns => :fangs
    :fangs => :horns
    :slope | :wave | :saw => self
  }
}

// A worn end is one of the two that the stone had before it broke.
pub type End = worn | broken(Break)

fn End.turned(self) -> End {
  match self {
    :worn => :worn
    :broken(shape) => :broken(shape.turned())
  }
}

// A fragment as it lies now, with its marks from the bottom up. The stone is bare at a worn end, so
// strokes never merge across one.
pub data Fragment { bottom: End, marks: List<Mark>, top: End }
  where (bottom != :worn or marks.first() == :blank) and (top != :worn or marks.last() == :blank)

pub table turned_mark(mark: Mark) -> Mark {
  :right  => :left
  :left   => :right
  :across => :across
  :notch  => :notch
  :blank  => :blank
}

// The same fragment, upside down.
pub fn Fragment.turned(self) -> Fragment {
  claim result.marks.size == @marks.size
  claim every at in 0..@marks.size {
    match @marks[@marks.size - 1 - at] {
      :right => result.marks[at] == :left
      :left => result.marks[at] == :right
      else => result.marks[at] == @marks[@marks.size - 1 - at]
    }
  }

  claim is_rotated(@top, result.bottom) and is_rotated(@bottom, result.top)

  Fragment {
    bottom: @top.turned(),
    marks: @marks.reversed().map(turned_mark),
    top: @bottom.turned(),
  }
}

spec fn is_rotated(end: End, turned: End) -> Bool {
  match (end, turned) {
    (:worn, :worn) => true
    (:broken(was), :broken(now)) => every at in 0..profile_points {
      now.profile[at] == -was.profile[profile_points - 1 - at]
    }
    else => false
  }
}

// Whether `upper` sits on `lower` with no gap.
pub fn fits(lower: Fragment, upper: Fragment) -> Bool {
  claim result == match (lower.top, upper.bottom) {
    (:broken(below), :broken(above)) => below.profile == above.profile
    else => false
  }

  lower.top != :worn and lower.top == upper.bottom
}

pub proof fn turning_twice_changes_nothing(fragment: Fragment) {
  claim fragment.turned().turned() == fragment
}

pub proof fn a_join_fits_either_way_up(lower: Fragment, upper: Fragment) {
  claim fits(lower, upper) == fits(upper.turned(), lower.turned())
}

// Reads a fragment that's written in source code, from the bottom up, such as "worn .>>.o hill".
pub fn parse_fragment(notation: Str) -> Fragment {
  [bottom, marks, top] = notation.words().list() else panic("a fragment has three parts")
  Fragment { bottom: parse_end(bottom), marks: parse_marks(marks), top: parse_end(top) }
}

fn parse_end(name: Str) -> End {
  if name == "worn" { return :worn }
  :broken(Break.from_name(name) else panic("no break has that name"))
}
