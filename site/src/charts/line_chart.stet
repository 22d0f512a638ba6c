// A chart of lines, whose heights are in ppm.
import ../rules/curve { Ppm }
import ../words
import ./chart { Chart, XAxis, YAxis }
import ./plot { Margins, Plot, Point, Scale, Tick }
import ./traces { Sample }

// A line with no color is the partner's. `marks` are places on it that get a dot.
pub data Line {
  name: Text,
  color: Int? = none,
  is_dashed: Bool = false,
  strokes: List<List<Sample>>,
  marks: List<Sample> = [],
}

// A stroke of one point can't be seen.
pub fn Line.is_drawn(self) -> Bool { @strokes.any(stroke => stroke.size > 1) }

// `allowed` is a band to shade on both sides of zero. `cursor` is the x at which to draw a rule,
// and `on.point` has the x that the pointer is at. An arrow key moves it by `key_step`.
pub view LineChart(
  lines: [Line],
  domain: (F64, F64),
  ticks: fn(Scale) -> List<Tick>,
  x_title: Str,
  y_title: Str,
  allowed: Ppm? = none,
  cursor: F64?,
  key_step: F64 = 1.0,
  on.point: F64?,
  ...svg,
) {
  var extent = chart.first_extent
  live plot = Plot(
    @extent,
    Margins { left: 66.0, bottom: 38.0, top: 4.0 },
    domain,
    heights_for(lines, allowed),
  )

  fn point_at(x: F64) { on.point(x.clamp(domain.0, domain.1)) }

  <Chart
    extent={edit @extent}
    role="slider"
    tabindex="0"
    aria-valuemin={domain.0}
    aria-valuemax={domain.1}
    aria-valuenow={cursor else domain.0}
    on.pointerdown={point_at(@plot.x.value(event.x))}
    on.pointermove={point_at(@plot.x.value(event.x))}
    on.pointerleave={on.point(none)}
    on.keydown={
      steps = chart.arrow_step(event) else return
      event.prevent_default()
      point_at(cursor.map(x => x + F64(steps) * key_step) else domain.0)
    }
    on.blur={on.point(none)}
    ...
  >
    area = @plot.area()
    if allowed is some(limit) { <Band plot={@plot} limit={limit}/> }
    <XAxis plot={@plot} ticks={ticks(@plot.x)} title={x_title}/>
    <YAxis plot={@plot} ticks={@plot.y.ticks(34.0, words.signed)} title={y_title}/>
    <line
      class="zero"
      x1={area.left}
      x2={area.right}
      y1={@plot.y.pixel(0.0)}
      y2={@plot.y.pixel(0.0)}
    />

    // A partner and a glass may have the same name, but never the same color.
    for line in lines key line.color else -1 { <Trace line={line} plot={@plot}/> }
    if cursor is some(x) {
      <line
        class="cursor"
        x1={@plot.x.pixel(x)}
        x2={@plot.x.pixel(x)}
        y1={area.top}
        y2={area.bottom}
      />
    }
  </Chart>
}

view Trace(line: Line, plot: Plot) {
  <g class="trace" class.dashed={line.is_dashed} data-name={line.name} data-color={line.color}>
    for i, stroke in line.strokes key i {
      <polyline points={chart.polyline(stroke.map(sample => place(plot, sample)))}/>
    }
    for i, mark in line.marks key i {
      <circle cx={place(plot, mark).x} cy={place(plot, mark).y} r="4"/>
    }
  </g>
}

view Band(plot: Plot, limit: Ppm) {
  top = plot.y.pixel(min(height_of(limit), plot.y.high))
  bottom = plot.y.pixel(max(-height_of(limit), plot.y.low))

  <rect class="allowed" x={plot.x.start} y={top} width={plot.area().width()} height={bottom - top}/>
}

fn height_of(ppm: Ppm) -> F64 { F64(ppm.units) / 10.0 }

fn place(plot: Plot, sample: Sample) -> Point {
  Point { x: plot.x.pixel(sample.x), y: plot.y.pixel(height_of(sample.ppm)) }
}

// The y axis has room for zero and every line. It has room for the band too, unless that's so wide
// that it would flatten the lines.
fn heights_for(lines: [Line], allowed: Ppm?) -> (F64, F64) {
  var low = -5.0, high = 5.0
  for stroke in lines.flat_map(line => line.strokes) {
    for sample in stroke {
      low = min(low, height_of(sample.ppm))
      high = max(high, height_of(sample.ppm))
    }
  }

  if allowed.map(height_of) is some(limit) and limit <= 3.0 * max(high, -low) {
    (low, high) = (min(low, -limit), max(high, limit))
  }

  padding = (high - low) * 0.06
  (low - padding, high + padding)
}
