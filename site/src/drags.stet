// What counts as a drag, and what waits for one.
//
// A drag is under way while a dot or a limit is pulled on a chart, even if that has changed nothing
// yet, and while a step's row is lifted, by a pointer, a tap or the keys.
//
// It may yet be given up, so until it's over, every other change to the study or to my materials is
// ignored, and so are undo and redo. Each of those goes through state.stet, which asks
// `is_under_way`. If a chart and a row are held at once, the chart stands still, and the first to
// be let go changes nothing.
import page
import extra/sortable
import extra/sortable/dragging
import ./charts/plot { Point }
import ./rules/process { Step }
import ./state
import ./study { Study }
import ./words

pub live is_under_way = @is_chart_pulled or @is_row_lifted

// The study as it would be if the pull on a chart ended here. The page shows it, but it isn't
// saved.
pub var draft: Study? = none

live is_chart_pulled = @draft is not none

live step_lists: List<List<Step>> = [state.study.process.steps]

// The list of steps. A lifted row needs no draft, since the study changes only at the drop.
pub live step_board =
  sortable.board(@step_lists, step => step.id, words.step_name, on.move: drop_row(value))

live is_row_lifted = @step_board.holding is not none

// The board still holds the row as it reports the move, so `state.change` would ignore this.
fn drop_row(move: sortable.Move<Int>) {
  if @is_chart_pulled { return }
  state.change_without_waiting(study => study.process.move(move.id, move.to.index))
}

// What's held, and where it was pressed and the pointer is now, in the chart's own pixels.
// `farthest_y` is the most that the pointer has yet been above or below the press.
pub data Pull<T> { held: T, from: Point, to: Point, farthest_y: F64 = 0.0 }

// Follows a pull on a chart, whose <svg> has the selector `chart`. At each move, `apply` makes a
// new draft from the saved study. That's kept when the pointer is let go, and given up at Escape or
// if the drag is interrupted.
pub helper on_chart<T: Owned + Copy>(chart: Str, apply: fn(Pull<T>, edit Study)) {
  var lifted: (T, Point)? = none
  var farthest_y = 0.0

  live press = dragging.drag<(T, Point)>(
    on.lift: lift(value),
    on.follow: follow(),
    on.drop: keep_draft(),
    on.cancel: @draft = none,
  )

  pub live is_active = @press.is_lifted

  // A finger on a handle drags at once. Elsewhere it has to rest first, so that it can scroll.
  pub fn begin(held: T, event: PointerEvent, on_handle: Bool) {
    if @press.is_pressed { return }
    @press.begin(
      (held, point_in(chart, event.client_x, event.client_y)),
      event.handle,
      on_handle: on_handle,
    )
  }

  fn lift(pressed: (T, Point)) {
    (@lifted, @farthest_y) = (pressed, 0.0)
    @height_at_lift = page.rect(".page")?.height else panic("the page is drawn")
    follow()
  }

  fn follow() {
    (held, from) = @lifted else return
    to = point_in(chart, @press.pointer.x, @press.pointer.y)
    @farthest_y = max(@farthest_y, (to.y - from.y).abs())
    if @is_row_lifted { return }
    var pulled = copy state.saved.study
    apply(Pull { held, from, to, farthest_y: @farthest_y }, edit pulled)
    @draft = pulled
  }

  task give_up_at_escape {
    run while @is_active

    await Window.wait_for_key("Escape")
    @draft = none
    @press.stop()
  }
}

fn point_in(chart: Str, client_x: F64, client_y: F64) -> Point {
  rect = page.rect(chart) else panic("the chart is on the page")
  Point { x: client_x - rect.x, y: client_y - rect.y }
}

fn keep_draft() {
  pulled = @draft.take() else return
  state.change(study => study = copy pulled)
}

// Once another tab has saved, keeping the old draft would erase that. So the pull goes on from what
// was saved.
pub fn restart_draft() {
  if @is_chart_pulled { @draft = state.saved.study }
}

var height_at_lift = 0.0

// A draft can take away the finalists' charts. If the page got shorter for that, the browser would
// scroll it, and the chart would jump under the pointer. So it keeps its height until the pull
// ends.
pub live least_page_height = if @is_chart_pulled { @height_at_lift } else { 0.0 }

// A press outside the list of steps puts a lifted row back, so the drag is over before the click
// comes. This button ignores that click too.
//
// A press that slides off the button has no click to clear the flag. So a key clears it, or the
// click that Enter or Space makes would be ignored in its place.
pub view WaitingButton(children: view(), on.press, ...button) {
  var began_in_drag = false

  <button
    on.pointerdown={@began_in_drag = @is_under_way}
    on.keydown={@began_in_drag = false}
    on.click={if @began_in_drag { @began_in_drag = false } else { on.press() }}
    ...
  >
    children()
  </button>
}
