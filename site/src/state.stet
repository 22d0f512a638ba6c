// The study that's on the page, and what follows from it. It's saved in the browser.
import storage
import extra/undo
import ./catalog/glasses
import ./examples { Example }
import ./rules/screening
import ./study { Study }

var history = undo.History<Study>.new(max_steps: 200)

// Once another tab has saved, undoing this tab's changes would erase that one's too.
live saved =
  storage.slot("study", Example.microdisplay.study(), on.outside_change: @history.clear())

pub live study = @saved.value
pub live demands = @study.demands()
pub live findings = screening.screen(glasses.all, @demands)
pub live can_undo = @history.can_undo()
pub live can_redo = @history.can_redo()

// Makes a change as one step that can be undone, and saves it.
pub fn change(make_change: fn(edit Study)) {
  var changed = copy @study
  make_change(edit changed)
  if changed == @saved.value { return }
  @history.record(@saved.value)
  @saved.set(changed)
}

pub fn undo_change() {
  var earlier = copy @saved.value
  if @history.undo(edit earlier) { @saved.set(earlier) }
}

pub fn redo_change() {
  var later = copy @saved.value
  if @history.redo(edit later) { @saved.set(later) }
}
