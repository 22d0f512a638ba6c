// The study that's on the page, my materials, and what follows from them. Both are saved in the
// browser.
import storage
import extra/undo
import ./drags
import ./examples { Example }
import ./materials { Materials }
import ./rules/screening
import ./study { Study }
import ./workspace { Workspace }

// No step is forgotten. A study is small, and an arrow key that's held makes hundreds of steps.
var history = undo.History<Workspace>.new(max_steps: Size.largest())

live saved_study =
  storage.slot("study", Example.microdisplay.study(), on.outside_change: follow_other_tab())

// These have a slot of their own, so that no study can take them with it: not one that can't be
// read, nor one from a tab that still has an older page.
live saved_materials = storage.slot("materials", Materials(), on.outside_change: follow_other_tab())

// This leaves out a drag that's under way, which `workspace` has.
pub live saved = Workspace(@saved_study.value, @mine)

pub live mine = @saved_materials.value
pub live are_mine_unreadable = @saved_materials.is_unreadable
pub live workspace = if drags.draft is some(draft) { Workspace(draft, @mine) } else { @saved }
pub live study = @workspace.study
pub live demands = @workspace.demands()
live glasses = @mine.all_glasses()
pub live findings = screening.screen(@glasses, @demands)
pub live finalists = @study.pins.finalists(@findings)
pub live can_undo = @history.can_undo()
pub live can_redo = @history.can_redo()

// Makes a change to the study as one step that can be undone, and saves it.
pub fn change(make_change: fn(edit Study)) {
  if not drags.is_under_way { change_without_waiting(make_change) }
}

// Only a drag's own drop should call this, and anything else `change`.
pub fn change_without_waiting(make_change: fn(edit Study)) {
  var changed = copy @saved.study
  make_change(edit changed)
  take_step(Workspace(changed, @mine))
}

// Like `change`, for my materials. It returns what `make_change` does, or none during a drag.
pub fn change_mine<R: Owned, E>(make_change: fn(edit Workspace) -> R fails E) -> ignorable R?
    fails E {
  var changed = newest() else return none
  answer = make_change(edit changed)
  take_step(changed)
  answer
}

pub fn undo_change() {
  var earlier = newest() else return
  if @history.undo(edit earlier) { save(earlier) }
}

pub fn redo_change() {
  var later = newest() else return
  if @history.redo(edit later) { save(later) }
}

// What the three above start from, or none during a drag. They can write my materials, and a tab
// that hadn't yet heard of another's glass would save its own list over it. So this reads the
// storage again. `change` doesn't, since it never writes my materials. At worst, it replaces a
// change to the study that another tab made a moment ago.
fn newest() -> Workspace? {
  if drags.is_under_way { return none }
  @saved_materials.read_again()
  @saved_study.read_again()
  @saved
}

fn take_step(changed: Workspace) {
  if changed == @saved { return }
  @history.record(@saved)
  save(changed)
}

fn save(changed: Workspace) {
  if changed.mine != @mine { @saved_materials.set(changed.mine) }
  if changed.study != @saved_study.value { @saved_study.set(changed.study) }
}

// Once another tab has saved, undoing this tab's changes would erase that one's too.
fn follow_other_tab() {
  @history.clear()
  drags.restart_draft()
}
