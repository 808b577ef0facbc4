// Pictures of the stone.
import ../rules/fragment { Fragment }
import ../rules/ogham { Mark }
import ./shapes { Point, svg_points }

// The paints that every fragment uses. The page draws this once.
pub view StonePaints() {
  <svg class="paints" aria-hidden="true">
    <defs>
      // The edge faces the viewer, so the light falls on one side of it and the other is in shade.
      <linearGradient id="faces" gradientUnits="userSpaceOnUse" x1="-92" x2="92" y1="0" y2="0">
        <stop offset="0" stop-color="#8f948c"/>
        <stop offset="0.1" stop-color="#b4b6aa"/>
        <stop offset="0.49" stop-color="#d0cfbf"/>
        <stop offset="0.51" stop-color="#a2a69e"/>
        <stop offset="0.9" stop-color="#878e8b"/>
        <stop offset="1" stop-color="#646d6e"/>
      </linearGradient>
      <filter id="weathering" x="0" y="0" width="1" height="1" color-interpolation-filters="sRGB">
        <feTurbulence type="fractalNoise" baseFrequency="0.045 0.03" numOctaves="5" seed="4"/>
        <feDiffuseLighting surfaceScale="2.2" diffuseConstant="1.15" result="relief">
          <feDistantLight azimuth="215" elevation="55"/>
        </feDiffuseLighting>
        <feTurbulence type="fractalNoise" baseFrequency="0.035" numOctaves="4" seed="11"/>
        <feColorMatrix values="0 0 0 0 0.63  0 0 0 0 0.66  0 0 0 0 0.44  5 0 0 0 -3"/>
        <feComposite operator="atop" in2="SourceGraphic"/>
        <feComposite operator="arithmetic" in2="relief" k1="1"/>
      </filter>
    </defs>
  </svg>
}

// The picture's box is as tall as the fragment's steps, and the teeth of its breaks stick out, so
// that fragments mesh when their boxes are stacked. Each `grain` has a texture of its own.
pub view FragmentPicture(fragment: Fragment, grain: Int = 0) {
  live height = shapes.height(fragment)
  live outline = shapes.outline(fragment)

  // The texture is fixed in space, so the face is drawn farther along it and then moved back.
  live shift = grain * 300
  live face = @outline.map(point => Point { x: point.x, y: point.y + @shift })

  <svg class="fragment" viewBox="-100 {-@height} 200 {@height}" aria-hidden="true">
    <polygon
      points={svg_points(@face)}
      transform="translate(0 {@shift})"
      fill="url(#faces)"
      filter="url(#weathering)"
    />
    <polygon class="rim" points={svg_points(@outline)}/>
    <line class="edge" x1="0" x2="0" y1="0" y2={-@height}/>
    <g class="cuts">
      for at, mark in fragment.marks key at {
        <Cut mark={mark} y={shapes.step_height(fragment, at)}/>
      }
    </g>
  </svg>
}

pub view Cut(mark: Mark, y: Int) {
  line = shapes.cut(mark, y) else return

  <line class="cut" x1={line.from.x} y1={-line.from.y} x2={line.to.x} y2={-line.to.y}/>
}
