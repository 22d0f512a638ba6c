// The plot of density and stiffness, which has a dot for each glass and a box of limits to drag.
import ../charts/chart { Chart, XAxis, YAxis }
import ../charts/plot { Extent, Margins, Plot }
import ../drags { Pull }
import ../rules/finalists { Finalist }
import ../rules/glass { Density }
import ../rules/limits { Edge, Limits }
import ../rules/screening { Finding, Outcome }
import ../state
import ../words
import ./glass_sheet
import ./limit_box { LimitBox }

// The x axis counts in hundredths of a gram per cubic centimeter.
fn plot_for(extent: Extent) -> Plot {
  Plot(
    extent,
    Margins { left: 42.0, bottom: 38.0 },
    (F64(limits.lowest_density.units), F64(limits.highest_density.units)),
    (F64(limits.lowest_stiffness), F64(limits.highest_stiffness)),
  )
}

// What a drag began with. If it holds no edges, it draws a new box.
data Grip { edges: List<Edge>, limits: Limits }

// A new box that couldn't hold a dot comes from a click that slipped, or a finger at rest.
const least_box_pixels = 10.0

fn limits_after(pull: Pull<Grip>, plot: Plot) -> Limits {
  (from, to, before) = (pull.from, pull.to, pull.held.limits)
  if pull.held.edges.is_empty() {
    drawn = before.with_densities(plot.x.nearest(from.x), plot.x.nearest(to.x))
      .with_stiffnesses(plot.y.nearest(from.y), plot.y.nearest(to.y))
    box = limit_box.area_of(drawn, plot)
    return if min(box.width(), box.height()) < least_box_pixels { before } else { drawn }
  }

  var after = copy before
  for edge in pull.held.edges {
    notch = if edge.is_density() {
      plot.x.shifted(before.notch(edge), to.x - from.x)
    } else {
      plot.y.shifted(before.notch(edge), to.y - from.y)
    }

    after = after.dragged(edge, notch)
  }

  after
}

pub view PropertyMap() {
  var extent = chart.first_extent
  live plot = plot_for(@extent)
  live drag =
    drags.on_chart<Grip>("#map", (pull, study) => study.limits = limits_after(pull, @plot))

  fn grab(edges: List<Edge>, event: PointerEvent) {
    @drag.begin(Grip { edges, limits: state.study.limits }, event, not edges.is_empty())
  }

  <section class="panel property-map" aria-labelledby="map-title">
    <header>
      <h2 id="map-title">"Density and stiffness"</h2>
      <p class="limits-note">
        if state.study.limits == Limits {} {
          "Drag an edge, or draw a box."
        } else {
          {words.box(state.study.limits)}
        }
      </p>
    </header>
    <Chart
      extent={edit @extent}
      id="map"
      role="group"
      aria-label="Plot of density and stiffness"
      on.pointerdown={grab([], event)}
      on.touchmove={if @drag.is_active { event.prevent_default() }}
    >
      <XAxis
        plot={@plot}
        ticks={@plot.x.ticks(56.0, units => "{Density.units(units)}")}
        title="Density, g/cm³"
      />
      <YAxis plot={@plot} ticks={@plot.y.ticks(32.0, gpa => "{gpa}")} title="Stiffness, GPa"/>
      // The best matches are drawn last, on top of the rest.
      for finding in state.findings.reversed() key finding.glass.name {
        <Dot finding={finding} plot={@plot}/>
      }
      for finalist in state.finalists key finalist.finding.glass.name {
        <Ring finalist={finalist} plot={@plot}/>
      }
      <LimitBox
        plot={@plot}
        limits={state.study.limits}
        on.grab={grab(value.0, value.1)}
        on.move={state.change(study => study.limits = value)}
      />
    </Chart>
    <footer>
      for outcome in Outcome.all { <span class="key {outcome.name}">{outcome.label}</span> }
      <span class="key finalist">"Finalist"</span>
      <button
        class="ghost small end"
        disabled={state.study.limits == Limits {}}
        on.click={state.change(study => study.limits = Limits {})}
      >
        "Clear limits"
      </button>
    </footer>
  </section>
}

// A click is only a shortcut. The keys reach the same sheet through the ranking.
view Dot(finding: Finding, plot: Plot) {
  outcome = finding.verdict.outcome()
  center = plot.point(finding.glass.density.units, finding.glass.stiffness)

  <circle
    class="dot {outcome.name}"
    role="presentation"
    cx={center.x}
    cy={center.y}
    r="5"
    data-tip="{finding.glass.name}: {outcome.name}"
    on.click={glass_sheet.open(finding.glass.name)}
  />
}

view Ring(finalist: Finalist, plot: Plot) {
  glass = finalist.finding.glass
  center = plot.point(glass.density.units, glass.stiffness)

  <circle class="ring" data-color={finalist.color} cx={center.x} cy={center.y} r="8.5"/>
}
