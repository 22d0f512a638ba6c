// Matching Glass Finder: which glasses shrink in step with the material that they're bonded to?
import widgets/dialog
import widgets/shortcuts { Command }
import widgets/toasts
import widgets/tooltips
import ./state
import ./views/toolbar { Toolbar }
import ./views/comparison { Comparison }
import ./views/glass_sheet { GlassSheet }
import ./views/process_editor { ProcessEditor }
import ./views/property_map { PropertyMap }
import ./views/ranking { Ranking }
import ./views/setup { PartnerPicker, ToleranceField }

type Shortcut = undo | redo

const commands: List<Command<Shortcut>> = [
  Command { id: :undo, label: "Undo", keys: "mod+z" },
  Command { id: :redo, label: "Redo", keys: "mod+shift+z" },
]

fn run(shortcut: Shortcut) {
  match shortcut {
    :undo => state.undo_change()
    :redo => state.redo_change()
  }
}

view Page() {
  var listener = shortcuts.Listener()

  <div
    class="page"
    on.keydown={if @listener.press(event, commands) is some(shortcut) { run(shortcut) }}
  >
    <header class="masthead">
      <img src="/icon.svg" alt="" width="40" height="40"/>
      <hgroup>
        <h1>"Matching Glass Finder"</h1>
        <p>
          "Find a glass that shrinks in step with what it's bonded to. All the data is made up."
        </p>
      </hgroup>
      <Toolbar/>
    </header>
    <main>
      <div class="setup"><PartnerPicker/><ProcessEditor/><ToleranceField/></div>
      <div class="results"><Ranking/><PropertyMap/><Comparison/></div>
    </main>
    <GlassSheet/>
    <dialog.ConfirmDialog/>
    <toasts.ToastList/>
    <tooltips.Tooltips/>
  </div>
}
