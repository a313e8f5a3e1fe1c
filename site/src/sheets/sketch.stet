// A plain map for paper, with some routes picked out.
import ../map/layout
import ../rules/campus { Place }
import ../rules/routes { Route }

pub view Sketch(routes: List<Route>) {
  <figure>
    <svg
      viewBox="0 30 {layout.width} {layout.height - 40}"
      role="img"
      aria-label="The campus's paths"
    >
      for path in campus.paths key (path.from, path.to) {
        <line
          class.stairs={path.steps > 0}
          x1={path.from.0}
          y1={path.from.1}
          x2={path.to.0}
          y2={path.to.1}
        />
      }
      for i, route in routes key i {
        <polyline points={route.points.map(((x, y)) => "{x},{y}").join(" ")}/>
      }
      for place in Place.all {
        box = layout.footprint(place)
        <rect
          x={box.x}
          y={box.y}
          width={box.width}
          height={box.height}
          rx={if place.kind == :lawn { 30 } else { 0 }}
        />
        <text x={box.middle()} y={box.y + box.height / 2 + 7}>{place.label}</text>
      }
    </svg>
    <figcaption>
      if not routes.is_empty() { "Thick lines are your rain moves. " }
      "Striped paths have stairs."
    </figcaption>
  </figure>
}
