// A parcel that's being dragged. The page shows where it would land, and saves only at the drop.
import ../rules/board { Board }
import ../rules/calendar { EnteredMonth }
import ../rules/parcel { Grip }
import ./clock
import ./plan
import ./selection

pub data Drag {
  id: Int,
  grip: Grip,
  pointer: Int,
  from_x: F64,
  month_pixels: F64,
  months: Int = 0,
  has_moved: Bool = false,
}

pub var held: Drag? = none

// Whether the latest press on a bar was a drag, even one that was taken back.
var was_dragged = false

live moving: Drag? = if @held is some(drag)
    and drag.has_moved
    and plan.saved.parcel(drag.id)?.is_open(clock.now) == true {
  drag
} else {
  none
}

// Every figure on the page comes from this board, so they all follow the pointer.
pub live board = previewed(plan.saved, @held, clock.now)

// The parcel as it was, if there's a drag or a recent change whose effects should be shown.
pub live compared = if @moving is some(drag) { plan.baseline(drag.id) } else { plan.trial }

// Whether the pointer has gone further left than the parcel can follow.
pub live is_at_earliest = @moving is some(drag)
  and drag.months < 0
  and @board == previewed(plan.saved, Drag { ..drag, months: drag.months + 1 }, clock.now)

fn previewed(take saved: Board, pending: Drag?, now: EnteredMonth) -> Board {
  if pending is some(drag) { saved.delay(drag.id, drag.grip, drag.months, now) }
  saved
}

pub fn begin(id: Int, grip: Grip, event: PointerEvent, month_pixels: F64) {
  if event.button != 0 or @held is not none { return }
  @held = Drag { id, grip, pointer: event.id, from_x: event.client_x, month_pixels }
  @was_dragged = false
}

pub fn follow(event: PointerEvent) {
  drag = @held else return
  if drag.pointer != event.id { return }
  months = ((event.client_x - drag.from_x) / drag.month_pixels).round().to_int() else return
  @held = Drag { ..drag, months, has_moved: drag.has_moved or months != 0 }
}

pub fn drop(event: PointerEvent) {
  drag = @held else return
  if drag.pointer != event.id { return }
  @held = none
  @was_dragged = drag.has_moved
  if drag.has_moved { plan.delay(drag.id, drag.grip, drag.months) }
}

// A press that never left its month opens the parcel. That waits for the click, since a finger's
// click goes to whatever is under it after it has lifted, and the details may rise there.
pub fn click(id: Int) {
  if not @was_dragged { selection.select(id) }
}

pub fn cancel() {
  if @held is not none { @was_dragged = true }
  @held = none
}

// A button that's let go in another window may never be reported.
task cancel_on_leaving {
  loop {
    await Window.wait_for(["blur"])
    cancel()
  }
}
