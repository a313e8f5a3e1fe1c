// The parts of the map that never change: the lake, the hill, the trees and the paths.
import ../rules/campus { Footpath, Point }

const groves: List<Point> = [
  (24, 30), (205, 34), (212, 140), (30, 205), (485, 36), (482, 150), (712, 172), (948, 40),
  (245, 252), (356, 272), (348, 392), (560, 405), (668, 245), (884, 262), (878, 404), (1010, 250),
  (1150, 232), (40, 420), (200, 415), (1040, 440), (1160, 450), (520, 612), (535, 484),
  (690, 478), (965, 590), (1172, 606), (700, 618),
]

pub view Scenery() {
  <g aria-hidden="true">
    for ring in 0..4 {
      <ellipse class="contour" cx="1095" cy="95" rx={125 + ring * 22} ry={88 + ring * 17}/>
    }
    <path
      class="lake"
      d="M-600 470 C-200 430 10 470 50 530 S210 560 262 596 S440 610 480 660 S300 1100 -600 1100Z"
    />
    <text class="caption" x="130" y="593">"Lake Alder"</text>
    for path in campus.paths key (path.from, path.to) { <Walk path={path}/> }
    for grove in groves key grove { <Grove at={grove}/> }
  </g>
}

view Walk(path: Footpath) {
  ((x1, y1), (x2, y2)) = (path.from, path.to)

  <line class="walk" x1={x1} y1={y1} x2={x2} y2={y2}/>
  if path.steps > 0 {
    (x, y) = ((x1 + x2) / 2, (y1 + y2) / 2)
    (dx, dy) = ((x2 - x1) / 6, (y2 - y1) / 6)
    <line class="stairs" x1={x - dx} y1={y - dy} x2={x + dx} y2={y + dy}/>
    (label_x, label_y, turn) = if dy.abs() > dx.abs() {
      (x + 16, y, 90)
    } else {
      (x + 8, y + 24, -21)
    }
    <text class="caption" transform="translate({label_x} {label_y}) rotate({turn})">
      "{path.steps} steps"
    </text>
  }
}

view Grove(at: Point) {
  (x, y) = at

  // Turning each grove by its position keeps them from looking alike.
  <g class="grove" transform="translate({x} {y}) rotate({x * 7 + y})">
    <circle cx="-8" cy="5" r="9"/>
    <circle cx="9" cy="6" r="7"/>
    <circle cx="1" cy="-6" r="11"/>
  </g>
}
