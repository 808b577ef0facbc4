import ../rules/fragment { Break }
import ../rules/ogham { parse_marks }

const ends: List<End> = [End.worn] + Break.all.map(shape => End.broken(shape))

fn rotated(point: Point, fragment: Fragment) -> Point {
  Point { x: -point.x, y: height(fragment) - point.y }
}

fn sorted(points: [Point]) -> List<Point> { points.sorted_by(point => (point.x, point.y)) }

fn cut_ends(fragment: Fragment) -> List<Point> {
  var points: List<Point> = []
  for at, mark in fragment.marks {
    if cut(mark, step_height(fragment, at)) is some(line) { points.extend([line.from, line.to]) }
  }

  points
}

test "a turned fragment is drawn as the same picture, rotated by half a turn" (fragment: Fragment) {
  turned = fragment.turned()
  expect sorted(outline(turned)) == sorted(outline(fragment).map(it => rotated(it, fragment)))
  expect sorted(cut_ends(turned)) == sorted(cut_ends(fragment).map(it => rotated(it, fragment)))
}

fn edge_height(edge: [Point], x: Int) -> F64 {
  after = edge.find_where(point => point.x > x) else panic("that's beyond the edge")
  (a, b) = (edge[after - 1], edge[after])
  F64(a.y) + F64((b.y - a.y) * (x - a.x)) / F64(b.x - a.x)
}

test "no break runs through a stroke" {
  for end in ends {
    for mark in parse_marks("></o") {
      marks: List<Mark> = if end == :worn { [:blank, mark, :blank] } else { [mark] }
      fragment = Fragment { bottom: end, marks, top: end }
      for point in cut_ends(fragment) {
        expect F64(point.y) >= edge_height(bottom_edge(fragment), point.x) + 4.5
        expect F64(point.y) <= edge_height(top_edge(fragment), point.x) - 4.5
      }
    }
  }
}
