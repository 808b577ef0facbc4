// The chalk marks on a stacked fragment.
import ../drawing/margin { brackets }
import ../drawing/shapes { svg_points }
import ../rules/fragment { Fragment, fits }

// This lies over the picture of the fragment at `position`.
pub view Annotations(stack: List<Fragment>, position: Int) {
  fragment = stack.get(position) else return
  height = shapes.height(fragment)

  <svg viewBox="-100 {-height} 200 {height}" aria-hidden="true">
    if position > 0 and not fits(stack[position - 1], fragment) {
      <polyline class="misfit" points={svg_points(shapes.bottom_edge(fragment))}/>
    }
    for at, bracket in brackets(stack, position) key at {
      <g class="bracket" class.unreadable={bracket.group.letter() is none}>
        <line x1="-108" x2="-108" y1={-bracket.bottom} y2={-bracket.top}/>
        if bracket.label_height is some(y) {
          <text x={if bracket.is_label_outer { -150 } else { -119 }} y={-y}>
            {bracket.group.text()}
          </text>
        }
      </g>
    }
  </svg>
}
