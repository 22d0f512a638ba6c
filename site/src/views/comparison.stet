// The finalists, side by side.
import ../rules/finalists { Finalist, Pins }
import ../state
import ../words
import ./pin_button { PinButton }

pub view Comparison() {
  <section class="panel comparison" aria-labelledby="comparison-title">
    <header>
      <h2 id="comparison-title">"Finalists"</h2>
      if state.study.pins.all.is_empty() {
        <p>"The best matches stand in until you pin your own."</p>
      } else {
        <button class="link" on.click={state.change(study => study.pins = Pins())}>
          "Unpin all"
        </button>
      }
    </header>
    if state.finalists.is_empty() {
      <p class="empty">
        "There's nothing to compare yet. Pin a glass from any list to see its curve."
      </p>
    } else {
      <ul class="finalists" tabindex="-1">
        for finalist in state.finalists key finalist.finding.glass.name {
          <Card finalist={finalist}/>
        }
      </ul>
    }
  </section>
}

view Card(finalist: Finalist) {
  (name, verdict) = (finalist.finding.glass.name, finalist.finding.verdict)
  outcome = verdict.outcome()

  <li data-color={finalist.color}>
    <div class="two-lines">
      <strong>{name}</strong>
      <small>
        <span class="outcome {outcome.name}">{outcome.label}</span>
        if verdict.worst() is some(worst) { ", {words.ppm(worst.size())}" }
        if verdict is :softens { ", softens" }
      </small>
    </div>
    <PinButton name={name}/>
  </li>
}
