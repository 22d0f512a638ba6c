// The study that's on the page, and what follows from it. It's saved in the browser.
import storage
import extra/undo
import ./catalog/glasses
import ./examples { Example }
import ./rules/screening
import ./study { Study }

// No step is forgotten. A study is small, and an arrow key that's held makes hundreds of steps.
var history = undo.History<Study>.new(max_steps: Size.largest())

// Once another tab has saved, undoing this tab's changes would erase that one's too.
live saved =
  storage.slot("study", Example.microdisplay.study(), on.outside_change: forget_changes())

// The study as it would be if the drag that's under way ended here.
var draft: Study? = none

pub live is_previewing = @draft is not none
pub live study = @draft else @saved.value
pub live demands = @study.demands()
pub live findings = screening.screen(glasses.all, @demands)
pub live finalists = @study.pins.finalists(@findings)
pub live can_undo = @history.can_undo()
pub live can_redo = @history.can_redo()

// Makes a change as one step that can be undone, and saves it. Like undo and redo, it does nothing
// during a drag, which may yet be given up.
pub fn change(make_change: fn(edit Study)) {
  if @is_previewing { return }
  var changed = copy @saved.value
  make_change(edit changed)
  if changed == @saved.value { return }
  @history.record(@saved.value)
  @saved.set(changed)
}

// Shows a change without saving it, in place of any earlier preview.
pub fn preview(make_change: fn(edit Study)) {
  var changed = copy @saved.value
  make_change(edit changed)
  @draft = changed
}

pub fn keep_preview() {
  previewed = @draft.take() else return
  change(study => study = copy previewed)
}

pub fn drop_preview() { @draft = none }

fn forget_changes() {
  @history.clear()
  drop_preview()
}

pub fn undo_change() {
  if @is_previewing { return }
  var earlier = copy @saved.value
  if @history.undo(edit earlier) { @saved.set(earlier) }
}

pub fn redo_change() {
  if @is_previewing { return }
  var later = copy @saved.value
  if @history.redo(edit later) { @saved.set(later) }
}
