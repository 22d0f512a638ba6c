// The choice of a partner material, and of how much mismatch to accept.
import widgets/toasts
import ../rules/numbers
import ../state
import ../study { Tolerance, max_tolerance }
import ../words
import ./mean_expansion { MeanSentence }
import ./undo_keys { StudyField }

pub view PartnerPicker() {
  live partner = state.study.partner
  live choices = state.mine.all_partners()

  fn choose(id: Str) {
    chosen = @choices.first_where(choice => choice.id() == id) else return
    state.change(study => study.partner = chosen)
  }

  <section class="panel">
    <header><h2><label for="partner">"Partner material"</label></h2></header>
    <select id="partner" value={@partner.id()} on.change={choose(value)}>
      for choice in @choices key choice.id() {
        <option value={choice.id()}>{choice.label()}</option>
      }
    </select>
    <p class="hint">
      "{@partner.use()}. Measured from {words.range(state.demands.partner.measured())}. "
      <MeanSentence curve={state.demands.partner}/>
    </p>
  </section>
}

fn set_tolerance(typed: Str) {
  if typed.is_blank() {
    state.change(study => study.tolerance = none)
  } else if numbers.whole_without_point(typed) is some(number)
      and Tolerance.of(number) is some(ppm) {
    state.change(study => study.tolerance = ppm)
  } else {
    toasts.show(
      "Allow a whole number from 1 to {words.whole_ppm(max_tolerance)}, or leave it blank.",
      kind: :error,
    )
  }
}

pub view ToleranceField() {
  <section class="panel">
    <header><h2><label for="tolerance">"Mismatch allowed"</label></h2></header>
    <div class="input">
      <StudyField
        id="tolerance"
        inputmode="numeric"
        placeholder="Any"
        text={state.study.tolerance.map(ppm => "{ppm}") else ""}
        on.enter={set_tolerance(value)}
      />
      <span>"ppm"</span>
    </div>
    <p class="hint">
      "{words.whole_ppm(100)} is a tenth of a millimeter in a meter. Leave it blank to allow any."
    </p>
  </section>
}
