// The finalists' curves, drawn over one another.
import ../charts/line_chart { Line, LineChart }
import ../charts/plot { Scale, Tick }
import ../charts/step_labels
import ../charts/timeline { Leg }
import ../charts/traces { Sample }
import ../rules/curve { Span }
import ../rules/finalists { Finalist }
import ../rules/mismatch { Pair }
import ../rules/screening { Demands }
import ../words
import ./line_notes { LineNotes }

// `pointed` is the temperature that the pointer or the arrow keys are at, in either chart.
pub view ByTemperature(finalists: [Finalist], demands: Demands, partner: Str, edit pointed: Int?) {
  live span = demands.process.bonded_span()
  live domain = domain_for(@span)
  live cursor = @pointed.map(celsius => F64(celsius))
  live partner_expansion = partner_line(partner, demands)
  live expansions = finalists.map(it => expansion_line(it, demands))
  live mismatches = finalists.map(it => mismatch_line(it, demands))

  fn point_at(x: F64?) {
    @pointed = x.map(it => it.round().to_int_clamped(@span.low, @span.high))
  }

  <div class="overlay">
    <figure>
      <figcaption>
        "Change of length since the bond "
        if @partner_expansion.is_drawn() { <span class="partner-key">{partner}</span> }
      </figcaption>
      <LineChart
        id="expansion"
        aria-label="Change of length against temperature"
        lines={[@partner_expansion] + @expansions}
        domain={@domain}
        ticks={temperature_ticks}
        x_title="Temperature, °C"
        y_title="ppm"
        cursor={@cursor}
        on.point={point_at(value)}
      />
    </figure>
    <figure>
      <MismatchCaption demands={demands}/>
      <LineChart
        id="mismatch"
        aria-label="Mismatch against temperature"
        lines={@mismatches}
        domain={@domain}
        ticks={temperature_ticks}
        x_title="Temperature, °C"
        y_title={mismatch_title}
        allowed={demands.tolerance}
        cursor={@cursor}
        on.point={point_at(value)}
      />
    </figure>
  </div>
  <LineNotes finalists={finalists} lines={@expansions + @mismatches}/>
}

pub view ByStep(finalists: [Finalist], demands: Demands, edit pointed: Int?) {
  var cursor: F64? = none
  live steps = demands.process.steps[demands.process.bond..].map(step => step)
  live legs = timeline.legs(demands.process)
  live lines = finalists.map(it => history_line(it, demands, @legs))

  fn point_at(x: F64?) {
    @cursor = x
    @pointed = if x is some(place) { timeline.celsius_at(@legs, place) } else { none }
  }

  if @legs.is_empty() {
    <p class="empty">"No step comes after the bond."</p>
  } else {
    <div class="overlay">
      <figure>
        <MismatchCaption demands={demands}/>
        <LineChart
          id="history"
          aria-label="Mismatch at each step from the bond on"
          lines={@lines}
          domain={(0.0, F64(@legs.size))}
          ticks={step_labels.ticks(@steps, _)}
          x_title="Steps from the bond on, °C"
          y_title={mismatch_title}
          allowed={demands.tolerance}
          cursor={if @pointed is none { none } else { @cursor }}
          key_step={0.01}
          aria-valuetext={@pointed.map(words.degrees)}
          on.point={point_at(value)}
        />
      </figure>
    </div>
  }
  <LineNotes finalists={finalists} lines={@lines}/>
}

const mismatch_title = "← squeezed · ppm · stretched →"

view MismatchCaption(demands: Demands) {
  <figcaption>
    "Mismatch in the glass "
    if demands.tolerance is some(limit) {
      <span class="allowed-key">"±{words.whole_ppm(limit.to_int(:down))} allowed"</span>
    }
    <span class="worst-key">"Worst"</span>
  </figcaption>
}

// A process that stays at one temperature still needs an axis with some width.
fn domain_for(span: Span) -> (F64, F64) {
  padding = if span.low == span.high { 10 } else { 0 }
  (F64(span.low - padding), F64(span.high + padding))
}

fn temperature_ticks(scale: Scale) -> List<Tick> { scale.ticks(48.0, words.signed) }

pub fn pair_for(finalist: Finalist, demands: Demands) -> Pair {
  Pair {
    glass: finalist.finding.glass.curve,
    partner: demands.partner,
    bonded_at: demands.process.bonding().celsius,
  }
}

fn line_for(finalist: Finalist, strokes: List<List<Sample>>, marks: List<Sample> = []) -> Line {
  Line {
    name: finalist.finding.glass.name,
    color: finalist.color,
    is_dashed: finalist.finding.verdict is not :passed(_),
    strokes,
    marks,
  }
}

fn partner_line(name: Str, demands: Demands) -> Line {
  process = demands.process
  corners = traces.expansion(demands.partner, process.bonding().celsius, process.bonded_span())
  Line { name, strokes: [traces.by_temperature(corners)] }
}

fn expansion_line(finalist: Finalist, demands: Demands) -> Line {
  pair = pair_for(finalist, demands)
  corners = traces.expansion(pair.glass, pair.bonded_at, demands.process.bonded_span())
  line_for(finalist, [traces.by_temperature(corners)])
}

fn mismatch_line(finalist: Finalist, demands: Demands) -> Line {
  var marks = List<Sample>()
  if finalist.finding.verdict.worst() is some(worst) {
    marks.push(Sample { x: F64(worst.celsius), ppm: worst.mismatch })
  }

  corners = traces.mismatch(pair_for(finalist, demands), demands.process.bonded_span())
  line_for(finalist, [traces.by_temperature(corners)], marks: marks)
}

fn history_line(finalist: Finalist, demands: Demands, legs: [Leg]) -> Line {
  var marks = List<Sample>()
  if finalist.finding.verdict.worst() is some(worst)
      and timeline.first_x_of(legs, worst.celsius) is some(x) {
    marks.push(Sample { x, ppm: worst.mismatch })
  }

  line_for(finalist, legs.map(leg => leg.mismatch(pair_for(finalist, demands))), marks: marks)
}
