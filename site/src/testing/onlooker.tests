// Reads the stone from the screen, as someone would who has only the alphabet chart. It uses none
// of the page's rules. Strokes are written from the bottom up, as in ".>>.o".
import test_tabs { BoundingBox, BrowserTab, css }

pub fn middle(box: BoundingBox) -> F64 { box.y + box.height / 2.0 }

pub fn from_the_ground(tab: BrowserTab, selector: Str) -> List<BoundingBox> {
  if tab.count(css(selector)) == 0 { return [] }
  var boxes = tab.bounding_boxes(css(selector))
  boxes.sort_with((a, b) => middle(a) > middle(b))
  boxes
}

// A fragment's picture is 200 units wide, and its strokes are 20 apart.
pub fn unit_of(fragment: BoundingBox) -> F64 { fragment.width / 200.0 }

pub fn strokes_by_fragment(tab: BrowserTab) -> List<Text> { strokes_in(tab, ".stone") }

pub fn previewed_strokes(tab: BrowserTab) -> Text { strokes_in(tab, ".preview").join("") }

// The strokes on each fragment in a part of the page, with a dot wherever there's room for another.
fn strokes_in(tab: BrowserTab, part: Str) -> List<Text> {
  cuts = from_the_ground(tab, "{part} .cut")
  from_the_ground(tab, "{part} .fragment").map(fragment => {
    unit = unit_of(fragment)
    var strokes = "", reached = fragment.y + fragment.height
    for cut in cuts.filter(cut => fragment.y < middle(cut) < fragment.y + fragment.height) {
      if reached - middle(cut) > 15.0 * unit { strokes.push('.') }
      strokes.add(symbol_of(cut, fragment.x + fragment.width / 2.0, unit))
      reached = middle(cut) - 10.0 * unit
    }

    if reached - fragment.y > 5.0 * unit { strokes.push('.') }
    strokes
  })
}

fn symbol_of(cut: BoundingBox, edge: F64, unit: F64) -> Str {
  match (cut.x < edge - 20.0 * unit, cut.x + cut.width > edge + 20.0 * unit) {
    (true, true) => "/"
    (true, false) => "<"
    (false, true) => ">"
    (false, false) => "o"
  }
}

pub fn read_strokes(strokes: Str) -> List<Text> {
  var letters: List<Text> = []
  for run in strokes.bytes.chunks_by(symbol => symbol) {
    family = match run[0] {
      '>' => "B L F S N"
      '<' => "H D T C Q"
      '/' => "M G NG Z R"
      'o' => "A O U E I"
      else => continue
    }

    letters.push(family.words().list().get(run.size - 1) else "?")
  }

  letters
}

// The letters that are chalked beside the stone.
pub fn labels(tab: BrowserTab) -> List<Text> {
  var texts: List<Text> = []
  for row in reverse 1..=tab.count(css(".stone .fragment")) {
    texts.append(tab.texts(css(".stone .sortable-row:nth-child({row}) .bracket text")))
  }

  texts
}

// The positions of the fragments whose outlines don't mesh with the one below. The lowest is 0.
pub fn bad_joins(tab: BrowserTab) -> List<Int> {
  count = tab.count(css(".stone .fragment"))
  outlines = List.filled_by(count, at => outline_of(tab, count - at))
  List
    .filled_by(count, at => at)
    .filter(at => at > 0 and not do_mesh(outlines[at - 1], outlines[at]))
}

// The points (x, y) of the outline in this row, counting from the top.
fn outline_of(tab: BrowserTab, row: Int) -> List<(Int, Int)> {
  points = tab.attribute(css(".stone .sortable-row:nth-child({row}) .rim"), "points")
  (points else panic("there's no outline")).words().list().map(point => {
    [some(x), some(y)] =
      point.split(',').list().map(it => it.to_int()) else panic("that's no point")
    (x, y)
  })
}

// Two outlines mesh if they're the same distance apart, all the way across.
fn do_mesh(lower: [(Int, Int)], upper: [(Int, Int)]) -> Bool {
  gaps = [-76, -62, -48, -24, 0, 24, 48, 62, 76].map(x => {
    top = lower.filter(point => point.0 == x).map(point => point.1).min()
    bottom = upper.filter(point => point.0 == x).map(point => point.1).max()
    (top else panic("no top at {x}")) - (bottom else panic("no bottom at {x}"))
  })

  gaps.min() == gaps.max()
}

// The positions of the fragments that have a red line along their foot.
pub fn marked_joins(tab: BrowserTab) -> List<Int> {
  fragments = from_the_ground(tab, ".stone .fragment")
  from_the_ground(tab, ".misfit").map(line => {
    at = fragments.find_where(
      it => line.y <= it.y + it.height + 2.0 and it.y + it.height - 2.0 <= line.y + line.height
    )
    at else panic("a red line is at no join")
  })
}
