// The plot of density and stiffness, which has a dot for each glass.
import ../charts/chart { Chart, XAxis, YAxis }
import ../charts/plot { Extent, Margins, Plot }
import ../rules/glass { Density }
import ../rules/limits
import ../rules/screening { Finding, Outcome }
import ../state

// The x axis counts in hundredths of a gram per cubic centimeter.
fn plot_for(extent: Extent) -> Plot {
  Plot(
    extent,
    Margins { left: 42.0, bottom: 38.0 },
    (F64(limits.lowest_density.units), F64(limits.highest_density.units)),
    (F64(limits.lowest_stiffness), F64(limits.highest_stiffness)),
  )
}

pub view PropertyMap() {
  var extent = chart.first_extent
  live plot = plot_for(@extent)

  <section class="panel property-map" aria-labelledby="map-title">
    <header><h2 id="map-title">"Density and stiffness"</h2></header>
    <Chart extent={edit @extent} id="map" role="group" aria-label="Plot of density and stiffness">
      <XAxis
        plot={@plot}
        ticks={@plot.x.ticks(56.0, units => "{Density.units(units)}")}
        title="Density, g/cm³"
      />
      <YAxis plot={@plot} ticks={@plot.y.ticks(32.0, gpa => "{gpa}")} title="Stiffness, GPa"/>
      // The best matches are drawn last, on top of the rest.
      for finding in state.findings.reversed() key finding.glass.name {
        <Dot finding={finding} plot={@plot}/>
      }
    </Chart>
    <footer>
      for outcome in Outcome.all { <span class="key {outcome.name}">{outcome.label}</span> }
    </footer>
  </section>
}

view Dot(finding: Finding, plot: Plot) {
  outcome = finding.verdict.outcome()
  center = plot.point(finding.glass.density.units, finding.glass.stiffness)

  <circle
    class="dot {outcome.name}"
    cx={center.x}
    cy={center.y}
    r="5"
    data-tip="{finding.glass.name}: {outcome.name}"
  />
}
