// The choice of a partner material, and of how much mismatch to accept.
import ../catalog/partners { Partner }
import ../state
import ../words

pub view PartnerPicker() {
  live partner = state.study.partner

  <section class="panel">
    <header><h2><label for="partner">"Partner material"</label></h2></header>
    <select id="partner" value={@partner} on.change={state.change(study => study.partner = value)}>
      for choice in Partner.all { <option value={choice.name}>{choice.label}</option> }
    </select>
    <p class="hint partner-note">
      "{@partner.use}. Measured from {words.range(@partner.curve().measured())}."
    </p>
  </section>
}

pub view ToleranceField() {
  <section class="panel">
    <header><h2><label for="tolerance">"Mismatch allowed"</label></h2></header>
    <div class="input">
      <input
        id="tolerance"
        inputmode="numeric"
        placeholder="Any"
        value={state.study.tolerance}
        on.change={state.change(study => study.tolerance = value)}
      />
      <span>"ppm"</span>
    </div>
    <p class="hint">
      "100 ppm is a tenth of a millimeter in a meter. Leave it blank to allow any."
    </p>
  </section>
}
