// What's drawn around a stacked fragment: the gap where it doesn't fit, and its share of the
// brackets that name each letter.
import ../rules/fragment { Fragment, profile_points }
import ../rules/ogham { Group }
import ../rules/stack { groups_of, marks_of }
import ./shapes { bottom_edge, height, step, step_height, top_edge }

// How far `upper` is held up by the teeth of a break that doesn't fit.
pub fn lift(lower: Fragment, upper: Fragment) -> Int {
  below = top_edge(lower)
  above = bottom_edge(upper)
  var most = 0
  for at in 0..profile_points { most = max(most, below[at].y - height(lower) - above[at].y) }
  most
}

// A letter that's split over several fragments has a bracket on each, and these meet at the joins.
// Only the one that has the group's middle has a `label_height`. Labels are in two columns.
pub data Bracket { group: Group, bottom: Int, top: Int, label_height: Int?, is_label_outer: Bool }

// How far short of its step's end a bracket stops, so that neighbors don't touch.
const inset = 4

pub fn brackets(stack: [Fragment], position: Int) -> List<Bracket> {
  fragment = stack[position]
  first = marks_of(stack[..position]).size
  last = first + fragment.marks.size

  // Where the stack's lowest step would begin, measured from this fragment's foot.
  base = step_height(fragment, -first) - step / 2

  groups = groups_of(stack)
  crowded = crowded_out(groups)
  groups.filter(group => group.start < last and group.end > first).map(group => Bracket {
    group,
    bottom: if group.start < first {
      -lift(stack[position - 1], fragment)
    } else {
      base + group.start * step + inset
    },
    top: if group.end > last { height(fragment) } else { base + group.end * step - inset },
    label_height: if first <= (group.start + group.end) / 2 < last {
      base + (group.start + group.end) * step / 2
    } else {
      none
    },
    is_label_outer: crowded.has(group),
  })
}

// The groups whose labels go in the outer column. A label needs two steps, and short letters with
// no blank between them are closer than that.
fn crowded_out(groups: [Group]) -> List<Group> {
  var outer = List<Group>()
  for at in 1..groups.size {
    (below, group) = (groups[at - 1], groups[at])
    half_steps_apart = (group.start + group.end) - (below.start + below.end)
    if half_steps_apart < 4 and outer.last() != below { outer.push(group) }
  }

  outer
}
