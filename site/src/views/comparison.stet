// The finalists, side by side.
import widgets/tabs
import ../rules/finalists { Finalist, Pins }
import ../rules/screening { Verdict }
import ../state
import ../words
import ./overlay { ByStep, ByTemperature }
import ./pin_button { PinButton }

table Axis    | label: Str {
  temperature | "By temperature"
  steps       | "Step by step"
}

pub view Comparison() {
  var axis = Axis.temperature
  var pointed: Int? = none

  // A chart that's taken away from under the pointer never hears it leave.
  task end_reading {
    restart on state.study

    @pointed = none
  }

  <section class="panel comparison" aria-labelledby="comparison-title">
    <header>
      <h2 id="comparison-title">"Finalists"</h2>
      if state.study.pins.all.is_empty() {
        <p>"The best matches stand in until you pin your own."</p>
      } else {
        <button class="link" on.click={state.change(study => study.pins = Pins())}>
          "Unpin all"
        </button>
      }
      if not state.finalists.is_empty() {
        <tabs.Tabs
          id="axis"
          aria-label="Charts"
          items={Axis.all}
          selected={@axis}
          on.select={(@axis, @pointed) = (value, none)}
        >
          view label(choice) { {choice.label} }
        </tabs.Tabs>
      }
    </header>
    if state.finalists.is_empty() {
      <p class="empty">
        "There's nothing to compare yet. Pin a glass from any list to see its curve."
      </p>
    } else {
      <ul class="finalists" tabindex="-1">
        for finalist in state.finalists key finalist.finding.glass.name {
          <Card finalist={finalist} pointed={@pointed}/>
        }
      </ul>
      <tabs.Panel id="axis">
        match @axis {
          :temperature => <ByTemperature
            finalists={state.finalists}
            demands={state.demands}
            partner={state.study.partner.label()}
            pointed={edit @pointed}
          />
          :steps => <ByStep
            finalists={state.finalists}
            demands={state.demands}
            pointed={edit @pointed}
          />
        }
      </tabs.Panel>
    }
  </section>
}

// While a chart is being read, the card has the mismatch there in place of the verdict. A glass
// that softens has no mismatch to read.
view Card(finalist: Finalist, pointed: Int?) {
  name = finalist.finding.glass.name

  <li data-color={finalist.color}>
    <div class="two-lines">
      <strong>{name}</strong>
      <small>
        if pointed is some(celsius) and finalist.finding.verdict is not :softens {
          mismatch = overlay.pair_for(finalist, state.demands).mismatch_at(celsius)
          "{mismatch.map(words.ppm) else "No data"} at {words.degrees(celsius)}"
        } else {
          <Summary verdict={finalist.finding.verdict}/>
        }
      </small>
    </div>
    <PinButton name={name}/>
  </li>
}

view Summary(verdict: Verdict) {
  <span class="outcome {verdict.outcome().name}">{verdict.outcome().label}</span>
  if verdict.worst() is some(worst) { ", {words.ppm(worst.size())}" }
  if verdict is :softens { ", softens" }
}
