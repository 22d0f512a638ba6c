// The keys for undo and redo, and a text field in which they work too.
import browser
import widgets/shortcuts { Command }
import ../state

type Shortcut = undo | redo

const commands: List<Command<Shortcut>> = [
  Command { id: :undo, label: "Undo", keys: "mod+z" },
  Command { id: :redo, label: "Redo", keys: "mod+shift+z" },
]

var listener = shortcuts.Listener()

// These keys are taken even in a field. The browser's own undo would put back a field's earlier
// text, and leave the study and its lists as they were.
fn shortcut_for(event: KeyEvent) -> Shortcut? {
  @listener.press(KeyEvent { ..event, in_text_field: false }, commands)
}

pub fn press(event: KeyEvent) {
  match shortcut_for(event) else return {
    :undo => state.undo_change()
    :redo => state.redo_change()
  }
}

// A field for a part of the study, whose value there is `text`. While it has typing that hasn't
// been entered, undo takes back just that, and redo does nothing.
pub view StudyField(text: Str, on.enter: Text, ...input) {
  var field: HTMLInputElement? = none

  <input
    value={text}
    on.mount={@field = element}
    on.change={on.enter(value)}
    on.keydown={
      if value == text { return }
      shortcut = shortcut_for(event) else return
      event.stop_propagation()
      if shortcut is :undo and @field is some(field) { field.value = text }
    }
    ...
  />
}
