// The board as it's saved in this browser, and the changes that can be undone.
import storage
import extra/undo { History }
import ../rules/board { Board }
import ../rules/calendar { Day }
import ../rules/parcel { Grip, Parcel }
import ../rules/sample { sample_board }
import ./clock

var history = History<Board>.new(max_steps: 200)

// Whether the latest step was made by the arrow key that's held, so that its repeats belong to it.
var is_hold_under_way = false

// The parcel that's being tried out, as it was before its latest run of moves, or before it was
// abandoned or restored.
pub var trial: Parcel? = none

// After another tab has saved, Undo would erase its work.
live slot = storage.slot("board", Board(), on.outside_change: forget_changes())

pub live is_sample = @slot.found is none
pub live is_unreadable = @slot.is_unreadable
pub live saved = @slot.found else sample_board(clock.now)
pub live can_undo = @history.can_undo()
pub live can_redo = @history.can_redo()

// The card names one change, so that has to be all that it counts and all that it puts back. It's
// either a move, or abandoning or restoring.
tested claim if @trial is some(before) and @saved.parcel(before.id) is some(after) {
  after == Parcel { ..before, schedule: after.schedule }
    or after == Parcel { ..before, abandoned_on: after.abandoned_on }
}

fn forget_changes() {
  @history.clear()
  @trial = none
  end_hold()
}

// A page that has been asleep may not yet have heard of a new day, or of another tab's save.
pub fn catch_up() {
  clock.read_again()
  @slot.read_again()
}

// Otherwise a form could be filled in from an old board, and save its old contract.
task catch_up_on_returning {
  loop {
    await Window.wait_for(["focus", "visibilitychange"])
    catch_up()
  }
}

// Makes a change as one step for Undo. One that changes nothing isn't a step. Those that one
// hold of a key makes are a single step.
pub fn change(make_change: fn(edit Board), is_held: Bool = false) {
  catch_up()
  var board = copy @saved
  make_change(edit board)
  if board == @saved { return }
  if not (is_held and @is_hold_under_way) { @history.record(@saved) }
  save(board)
  @is_hold_under_way = is_held
}

pub fn end_hold() { @is_hold_under_way = false }

fn save(board: Board) {
  @slot.set(board)
  @trial = none
  end_hold()
}

// What a move of this parcel is compared with. Three moves of a month show as one of three.
pub fn baseline(id: Int) -> Parcel? {
  latest = try @saved.parcel(id)
  is_being_moved = @trial?.id == id and @trial?.abandoned_on == latest.abandoned_on
  if is_being_moved { @trial } else { latest }
}

fn try_out(id: Int, make_change: fn(edit Board), is_held: Bool = false) {
  catch_up()
  latest = @saved.parcel(id) else return
  before_moves = baseline(id)
  change(make_change, is_held: is_held)
  after = @saved.parcel(id) else return
  if after == latest { return }

  // Abandoning or restoring isn't added to the moves before it.
  before = if after.abandoned_on == latest.abandoned_on { before_moves } else { some(latest) }
  @trial = if before == after { none } else { before }
}

pub fn keep_trial() { @trial = none }

pub fn revert_trial() {
  catch_up()
  before = @trial else return
  change(board => board.put_parcel(before))
}

pub fn delay(id: Int, grip: Grip, months: Int, is_held: Bool = false) {
  try_out(id, board => board.delay(id, grip, months, clock.now), is_held: is_held)
}

// With no day, it's the day on which this is called.
pub fn abandon(id: Int, day: Day? = none) {
  try_out(id, board => board.abandon(id, day else clock.today, clock.today))
}

pub fn restore(id: Int) { try_out(id, board => board.restore(id)) }

pub fn undo() {
  @slot.read_again()
  var board = copy @saved
  if @history.undo(edit board) { save(board) }
}

pub fn redo() {
  @slot.read_again()
  var board = copy @saved
  if @history.redo(edit board) { save(board) }
}
