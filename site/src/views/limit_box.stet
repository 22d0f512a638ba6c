// The box of limits, as it's drawn on the plot. Its edges and corners are handles.
import ../charts/chart
import ../charts/plot { Area, Plot, Point }
import ../rules/limits { Edge, Limits }
import ../words

// `on.grab` is for a press on a handle, and `on.move` has the limits after an arrow key.
pub view LimitBox(
  plot: Plot,
  limits: Limits,
  on.grab: (List<Edge>, PointerEvent),
  on.move: Limits,
) {
  box = area_of(limits, plot)

  <path class="shut-out" d="{outline(plot.area())} {outline(box)}"/>
  <path class="limit-box" d={outline(box)}/>
  for edge in Edge.all {
    (least, most) = limits.room_for(edge)
    <g
      class="edge {edge.name}"
      class.upright={edge.is_density()}
      role="slider"
      tabindex="0"
      aria-label={edge.label}
      aria-valuemin={least}
      aria-valuemax={most}
      aria-valuenow={limits.notch(edge)}
      aria-valuetext={words.with_plain_spaces(words.limit(limits, edge))}
      on.pointerdown={on.grab(([edge], event))}
      on.keydown={
        step = chart.arrow_step(event) else return
        event.prevent_default()
        on.move(limits.moved(edge, limits.notch(edge) + step))
      }
    >
      <EdgeShape box={box} edge={edge}/>
    </g>
  }
  for across in [Edge.min_density, :max_density] {
    for up in [Edge.min_stiffness, :max_stiffness] {
      corner = plot.point(limits.notch(across), limits.notch(up))
      <circle
        class="corner"
        cx={corner.x}
        cy={corner.y}
        r="4.5"
        on.pointerdown={on.grab(([across, up], event))}
      />
    }
  }
}

pub fn area_of(limits: Limits, plot: Plot) -> Area {
  low = plot.point(limits.min_density.units, limits.min_stiffness)
  high = plot.point(limits.max_density.units, limits.max_stiffness)
  Area { left: low.x, top: high.y, right: high.x, bottom: low.y }
}

view EdgeShape(box: Area, edge: Edge) {
  (from, to) = ends_of(box, edge)
  (x, y) = ((from.x + to.x) / 2.0, (from.y + to.y) / 2.0)

  <line class="reach" x1={from.x} y1={from.y} x2={to.x} y2={to.y}/>
  <g transform="translate({x} {y}) rotate({if edge.is_density() { 90 } else { 0 }})">
    <rect class="knob-reach" x="-20" y="-10" width="40" height="20" rx="10"/>
    <rect class="knob" x="-14" y="-4" width="28" height="8" rx="4"/>
  </g>
}

fn ends_of(box: Area, edge: Edge) -> (Point, Point) {
  match edge {
    :min_density => (Point { x: box.left, y: box.top }, Point { x: box.left, y: box.bottom })
    :max_density => (Point { x: box.right, y: box.top }, Point { x: box.right, y: box.bottom })
    :min_stiffness => (Point { x: box.left, y: box.bottom }, Point { x: box.right, y: box.bottom })
    :max_stiffness => (Point { x: box.left, y: box.top }, Point { x: box.right, y: box.top })
  }
}

fn outline(area: Area) -> Text {
  "M{area.left} {area.top}H{area.right}V{area.bottom}H{area.left}Z"
}
