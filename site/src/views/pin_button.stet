import icons { Icon }
import widgets/toasts
import ../rules/finalists { max_finalists }
import ../state

// Pins a glass as a finalist, or unpins it.
pub view PinButton(name: Str) {
  live color = state.study.pins.color_of(name)

  fn toggle() {
    var pins = copy state.study.pins
    if pins.toggle(name) {
      state.change(study => study.pins = pins)
    } else {
      toasts.show("You can compare {max_finalists} finalists at a time. Unpin one first.")
    }
  }

  <button
    class="ghost icon small pin"
    data-color={@color}
    aria-label="Pin {name}"
    aria-pressed={@color is not none}
    on.click={toggle()}
  >
    <Icon name={icons.pin}/>
  </button>
}
