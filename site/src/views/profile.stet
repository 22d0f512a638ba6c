// The process as a line of temperatures, whose steps can be dragged hotter or colder. It repeats
// the fields beside it, so it's hidden from screen readers.
import ../charts/chart { Chart, YAxis }
import ../charts/plot { Margins, Plot, Point }
import ../drags { Pull }
import ../rules/curve { max_celsius, min_celsius }
import ../rules/process { Process, Step }
import ../study { Study }
import ../words

// A pixel is several degrees, so a drag goes in round steps.
const snap_degrees = 10

// Until the pointer has been this far up or down, it has only slipped, and nothing is rounded.
const least_pull_pixels = 5.0

// The word "bond" has to fit above a step at the top of the scale.
const headroom = 22.0

fn pull_step(pull: Pull<Step>, plot: Plot, edit study: Study) {
  if pull.farthest_y < least_pull_pixels { return }
  exact = plot.y.shifted(pull.held.celsius, pull.to.y - pull.from.y)
  snapped = (exact + snap_degrees / 2).floor_div(snap_degrees) * snap_degrees
  study.process.set_celsius(pull.held.id, snapped.clamp(min_celsius, max_celsius))
}

pub view Profile(process: Process) {
  var extent = chart.first_extent
  live plot = Plot(
    @extent,
    Margins { left: 32.0, right: 0.0, top: headroom, bottom: 4.0 },
    (-0.5, F64(process.steps.size) - 0.5),
    (F64(min_celsius), F64(max_celsius)),
  )
  live points = List.filled_by(process.steps.size, i => @plot.point(i, process.steps[i].celsius))
  live drag = drags.on_chart<Step>("#profile", (pull, study) => pull_step(pull, @plot, edit study))

  <Chart
    extent={edit @extent}
    id="profile"
    aria-hidden="true"
    on.touchmove={if @drag.is_active { event.prevent_default() }}
  >
    <YAxis plot={@plot} ticks={@plot.y.ticks(22.0, words.signed)}/>
    <BondedBand process={process} plot={@plot}/>
    <polyline class="unbonded" points={chart.polyline(@points[..process.bond + 1])}/>
    <polyline class="bonded" points={chart.polyline(@points[process.bond..])}/>
    for i, step in process.steps {
      <g
        class="stop"
        class.bond={i == process.bond}
        on.pointerdown={@drag.begin(step, event, true)}
      >
        <Stop center={@points[i]} is_bond={i == process.bond}/>
      </g>
    }
  </Chart>
}

// The steps and the temperatures over which mismatch counts.
view BondedBand(process: Process, plot: Plot) {
  span = process.bonded_span()
  corner = plot.point(process.bond, span.high)

  <rect
    class="band"
    x={corner.x}
    y={corner.y}
    width={plot.x.end - corner.x}
    height={plot.y.pixel(F64(span.low)) - corner.y}
  />
}

view Stop(center: Point, is_bond: Bool) {
  <circle class="reach" cx={center.x} cy={center.y} r="13"/>
  <circle class="knob" cx={center.x} cy={center.y} r={if is_bond { 6.0 } else { 4.5 }}/>
  if is_bond { <text x={center.x} y={center.y - 11.0}>"bond"</text> }
}
