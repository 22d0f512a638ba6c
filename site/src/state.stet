// The study that's on the page, my materials, and what follows from them. Both are saved in the
// browser.
import storage
import extra/undo
import ./examples { Example }
import ./materials { Materials }
import ./rules/screening
import ./study { Study }
import ./workspace { Workspace }

// No step is forgotten. A study is small, and an arrow key that's held makes hundreds of steps.
var history = undo.History<Workspace>.new(max_steps: Size.largest())

// Once another tab has saved, undoing this tab's changes would erase that one's too.
live saved_study =
  storage.slot("study", Example.microdisplay.study(), on.outside_change: forget_changes())

// These have a slot of their own, so that no study can take them with it: not one that can't be
// read, nor one from a tab that still has an older page.
live saved_materials = storage.slot("materials", Materials(), on.outside_change: forget_changes())

live saved = Workspace(@saved_study.value, @mine)

// The study as it would be if the drag that's under way ended here.
var draft: Study? = none

// A step's row is dragged with no draft, since the study only changes at the drop.
var is_step_lifted = false

pub live is_previewing = @draft is not none
pub live is_dragging = @is_previewing or @is_step_lifted
pub live mine = @saved_materials.value
pub live are_mine_unreadable = @saved_materials.is_unreadable
pub live workspace = if @draft is some(draft) { Workspace(draft, @mine) } else { @saved }
pub live study = @workspace.study
pub live demands = @workspace.demands()
live glasses = @mine.all_glasses()
pub live findings = screening.screen(@glasses, @demands)
pub live finalists = @study.pins.finalists(@findings)
pub live can_undo = @history.can_undo()
pub live can_redo = @history.can_redo()

// Makes a change as one step that can be undone, and saves it. Like undo and redo, it does nothing
// during a drag, which may yet be given up.
pub fn change(make_change: fn(edit Study)) {
  if @is_dragging { return }
  var changed = copy @saved.study
  make_change(edit changed)
  take_step(Workspace(changed, @mine))
}

// The same, for a change to my materials. It passes on what `make_change` returns, or returns none
// during a drag.
pub fn change_mine<R: Owned, E>(make_change: fn(edit Workspace) -> R fails E) -> ignorable R?
    fails E {
  if @is_dragging { return none }
  catch_up()
  var changed = copy @saved
  answer = make_change(edit changed)
  take_step(changed)
  answer
}

// A tab that hasn't yet heard of another's glass would save its own list over it.
fn catch_up() {
  @saved_materials.read_again()
  @saved_study.read_again()
}

fn take_step(changed: Workspace) {
  if changed == @saved { return }
  @history.record(@saved)
  save(changed)
}

fn save(changed: Workspace) {
  if changed.mine != @mine { @saved_materials.set(changed.mine) }
  if changed.study != @saved_study.value { @saved_study.set(changed.study) }
}

// Shows a change without saving it, in place of any earlier preview.
pub fn preview(make_change: fn(edit Study)) {
  if @is_step_lifted { return }
  var changed = copy @saved.study
  make_change(edit changed)
  @draft = changed
}

pub fn keep_preview() {
  previewed = @draft.take() else return
  change(study => study = copy previewed)
}

pub fn drop_preview() { @draft = none }

pub fn set_step_lifted(is_lifted: Bool) { @is_step_lifted = is_lifted }

// A drag that's under way goes on, from what the other tab has saved.
fn forget_changes() {
  @history.clear()
  if @is_previewing { @draft = @saved.study }
}

pub fn undo_change() {
  if @is_dragging { return }
  catch_up()
  var earlier = copy @saved
  if @history.undo(edit earlier) { save(earlier) }
}

pub fn redo_change() {
  if @is_dragging { return }
  catch_up()
  var later = copy @saved
  if @history.redo(edit later) { save(later) }
}
