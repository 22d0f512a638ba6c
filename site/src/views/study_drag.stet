// A drag on a chart that changes the study. The change is previewed as the pointer moves, kept when
// it's let go, and dropped at Escape or if the drag is interrupted.
import page
import extra/sortable/dragging
import ../charts/plot { Point }
import ../state

// What's held, and where it was pressed and the pointer is now, in the chart's own pixels.
// `farthest_y` is the most that the pointer has yet been above or below the press.
pub data Pull<T> { held: T, from: Point, to: Point, farthest_y: F64 = 0.0 }

var height_at_lift = 0.0

// A preview can take away the finalists' charts. If the page got shorter for that, the browser
// would scroll it, and the chart would jump under the pointer. So it keeps its height until the
// drag ends.
pub live least_page_height = if state.is_previewing { @height_at_lift } else { 0.0 }

// `chart` is the selector of the chart's <svg>.
pub helper drag<T: Owned + Copy>(chart: Str, on.pull: Pull<T>) {
  var lifted: (T, Point)? = none
  var farthest_y = 0.0

  live press = dragging.drag<(T, Point)>(
    on.lift: lift(value),
    on.follow: follow(),
    on.drop: state.keep_preview(),
    on.cancel: state.drop_preview(),
  )

  pub live is_active = @press.is_lifted

  // A finger on a handle drags at once. Elsewhere it has to rest first, so that it can scroll.
  pub fn begin(held: T, event: PointerEvent, on_handle: Bool) {
    if @press.is_pressed { return }
    @press.begin(
      (held, point_in(chart, event.client_x, event.client_y)),
      event.handle,
      on_handle: on_handle,
    )
  }

  fn lift(pressed: (T, Point)) {
    (@lifted, @farthest_y) = (pressed, 0.0)
    @height_at_lift = page.rect(".page")?.height else panic("the page is drawn")
    follow()
  }

  fn follow() {
    (held, from) = @lifted else return
    to = point_in(chart, @press.pointer.x, @press.pointer.y)
    @farthest_y = max(@farthest_y, (to.y - from.y).abs())
    on.pull(Pull { held, from, to, farthest_y: @farthest_y })
  }

  task give_up_at_escape {
    run while @is_active

    await Window.wait_for_key("Escape")
    state.drop_preview()
    @press.stop()
  }
}

fn point_in(chart: Str, client_x: F64, client_y: F64) -> Point {
  rect = page.rect(chart) else panic("the chart is on the page")
  Point { x: client_x - rect.x, y: client_y - rect.y }
}
