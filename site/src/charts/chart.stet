// The parts that every chart has.
import browser
import ./plot { Extent, Plot, Point, Tick }

// What a chart assumes until it has been measured.
pub const first_extent = Extent { width: 400.0, height: 300.0 }

// An <svg> whose units are pixels, so that its text keeps its size on any screen.
pub view Chart(edit extent: Extent, children: view(), ...svg) {
  fn measure(element: HTMLElement) {
    ResizeObserver(_ => {
      rect = element.get_bounding_client_rect()
      if rect.width > 0.0 { @extent = Extent { width: rect.width, height: rect.height } }
    }).observe(element)
  }

  <div class="chart" on.mount={measure(element)}>
    <svg viewBox="0 0 {@extent.width} {@extent.height}" ...>children()</svg>
  </div>
}

pub view XAxis(plot: Plot, ticks: [Tick], title: Str) {
  area = plot.area()

  <g class="axis x-axis" aria-hidden="true">
    for i, tick in ticks key i {
      <line x1={tick.pixel} x2={tick.pixel} y1={area.top} y2={area.bottom}/>
      if not tick.label.is_empty() {
        <text class="tick" x={tick.pixel} y={area.bottom + 14.0}>{tick.label}</text>
      }
    }
    <text class="title" x={(area.left + area.right) / 2.0} y={area.bottom + 31.0}>{title}</text>
  </g>
}

pub view YAxis(plot: Plot, ticks: [Tick], title: Str = "") {
  area = plot.area()

  <g class="axis y-axis" aria-hidden="true">
    for i, tick in ticks key i {
      <line x1={area.left} x2={area.right} y1={tick.pixel} y2={tick.pixel}/>
      <text class="tick" x={area.left - 8.0} y={tick.pixel}>{tick.label}</text>
    }
    <text class="title" transform="translate(6 {(area.top + area.bottom) / 2.0}) rotate(-90)">
      {title}
    </text>
  </g>
}

// How far a key moves something that can be dragged, or none if it isn't an arrow.
pub fn arrow_step(event: KeyEvent) -> Int? {
  size = if event.shift { 10 } else { 1 }
  match event.key {
    "ArrowRight" | "ArrowUp" => size
    "ArrowLeft" | "ArrowDown" => -size
    else => none
  }
}

// The `points` of a <polyline>.
pub fn polyline(points: [Point]) -> Text {
  points.map(point => "{point.x.to_fixed(2)},{point.y.to_fixed(2)}").join(" ")
}
