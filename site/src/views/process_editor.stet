// The list of heating steps.
import icons { Icon }
import extra/sortable
import widgets/toasts
import ../drags
import ../rules/curve { Celsius, Span, max_celsius, min_celsius }
import ../rules/numbers
import ../rules/process { Step, Warning, max_steps, room_celsius }
import ../state
import ../words
import ./profile { Profile }
import ./undo_keys { StudyField }

live process = state.study.process

fn add_step(name: Str) { state.change(study => study.process.add(name, room_celsius)) }

pub view ProcessEditor() {
  <section class="panel process" aria-labelledby="process-title">
    <header><h2 id="process-title">"Heating steps"</h2><p>"Type them, or drag a dot."</p></header>
    <Profile process={@process}/>
    <div class="step-headings" aria-hidden="true">
      <span>"Step"</span><span>"°C"</span><span>"Bond"</span>
    </div>
    <sortable.Column board={drags.step_board} index={0} label="Steps" by_handle_only class="steps">
      view row(step) { <StepFields step={step}/> }
    </sortable.Column>
    <button class="small" disabled={@process.is_full()} on.click={add_and_focus()}>
      if @process.is_full() {
        "{max_steps} steps is the most"
      } else {
        <Icon name={icons.plus}/>"Add a step"
      }
    </button>
    <p class="hint span-note">
      "Mismatch counts over {words.range(@process.bonded_span())}. "
      "A glass has to stay hard at {words.degrees(@process.hottest().celsius)}."
    </p>
    for warning in @process.warnings() { <Caution warning={warning}/> }
  </section>
}

fn add_and_focus() {
  add_step("")
  if @process.steps.last() is some(step) { Window.focus("step-{step.id}") }
}

fn set_temperature(id: Int, typed: Str) {
  if numbers.whole_without_point(typed) is some(number) and Celsius.of(number) is some(celsius) {
    state.change(study => study.process.set_celsius(id, celsius))
  } else {
    allowed = words.range(Span { low: min_celsius, high: max_celsius })
    toasts.show("A temperature has to be a whole number from {allowed}.", kind: :error)
  }
}

view StepFields(step: Step) {
  live number = (@process.steps.find_where(other => other.id == step.id) else 0) + 1
  live is_bond = @process.bonding().id == step.id

  <div class="step" class.bond={@is_bond}>
    <StudyField
      id="step-{step.id}"
      aria-label="Name of step {@number}"
      placeholder="Unnamed step"
      maxlength="40"
      text={step.name}
      on.enter={state.change(study => study.process.rename(step.id, value.trim()))}
    />
    <StudyField
      class="celsius"
      aria-label="Temperature of step {@number}"
      text="{step.celsius}"
      on.enter={set_temperature(step.id, value)}
    />
    <input
      type="radio"
      name="bond"
      aria-label="Bond at step {@number}"
      checked={@is_bond}
      on.change={state.change(study => study.process.bond_at(step.id))}
    />
    <button
      class="ghost icon small"
      aria-label="Remove step {@number}"
      disabled={@is_bond}
      on.click={state.change(study => study.process.remove(step.id))}
    >
      <Icon name={icons.x}/>
    </button>
  </div>
}

view Caution(warning: Warning) {
  <div class="caution" role="status">
    <p>{words.warning(warning)}</p>
    if warning == :never_cools and not @process.is_full() {
      <button class="small" on.click={add_step("Cool")}>
        "Cool to {words.with_plain_spaces(words.degrees(room_celsius))}"
      </button>
    }
  </div>
}
