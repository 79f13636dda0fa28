// The board as it's saved in this browser, and the changes that can be undone.
import storage
import ../rules/board { Board }
import ../rules/calendar { Day }
import ../rules/parcel { Grip, Parcel }
import ../rules/sample { sample_board }
import ../rules/undo_steps { UndoSteps }
import ./clock

var steps = UndoSteps()

// The parcel that's being tried out, as it was before its latest run of moves, or before it was
// abandoned or restored.
pub var trial: Parcel? = none

// After another tab has saved, Undo would erase its work.
live slot = storage.slot("board", Board(), on.outside_change: forget_changes())

pub live is_sample = @slot.found is none
pub live is_unreadable = @slot.is_unreadable
pub live saved = @slot.found else sample_board(clock.now)
pub live can_undo = @steps.can_undo()
pub live can_redo = @steps.can_redo()

// The card names one change, so that has to be all that it counts and all that it puts back. It's
// either a move, or abandoning or restoring.
tested claim if @trial is some(before) and @saved.parcel(before.id) is some(after) {
  after == Parcel { ..before, schedule: after.schedule }
    or after == Parcel { ..before, abandoned_on: after.abandoned_on }
}

fn forget_changes() {
  @steps = UndoSteps()
  @trial = none
}

// A page that has been asleep may not yet have heard of a new day, or of another tab's save.
pub fn catch_up() {
  clock.read_again()
  @slot.read_again()
}

// Otherwise a form could be filled in from an old board, and save its old contract.
task catch_up_on_returning {
  loop {
    await Window.wait_for(["focus", "visibilitychange"])
    catch_up()
  }
}

// The latest board after a change, which isn't saved yet. It's none if nothing changes, since that
// isn't a step for Undo.
fn changed_by(make_change: fn(edit Board)) -> Board? {
  catch_up()
  var board = copy @saved
  make_change(edit board)
  if board == @saved { none } else { board }
}

fn save(board: Board) {
  @slot.set(board)
  @trial = none
}

// Makes a change as one step for Undo.
pub fn change(make_change: fn(edit Board)) {
  board = changed_by(make_change) else return
  @steps.add(@saved)
  save(board)
}

// What a move of this parcel is compared with. Three moves of a month show as one of three.
pub fn baseline(id: Int) -> Parcel? {
  latest = try @saved.parcel(id)
  is_being_moved = @trial?.id == id and @trial?.abandoned_on == latest.abandoned_on
  if is_being_moved { @trial } else { latest }
}

// Saves a change to one parcel, and has the card show it.
fn save_as_trial(id: Int, board: Board) {
  after = board.parcel(id)

  // Abandoning or restoring isn't added to the moves before it.
  is_move = after?.abandoned_on == @saved.parcel(id)?.abandoned_on
  before = if is_move { baseline(id) } else { @saved.parcel(id) }
  save(board)
  @trial = if before == after { none } else { before }
}

fn try_out(id: Int, make_change: fn(edit Board)) {
  board = changed_by(make_change) else return
  @steps.add(@saved)
  save_as_trial(id, board)
}

pub fn keep_trial() { @trial = none }

pub fn revert_trial() {
  catch_up()
  before = @trial else return
  change(board => board.put_parcel(before))
}

pub fn delay(id: Int, grip: Grip, months: Int) {
  try_out(id, board => board.delay(id, grip, months, clock.now))
}

// A move by an arrow key. All of them up to `end_hold` are one step for Undo.
pub fn nudge(id: Int, months: Int) {
  moved = changed_by(board => board.delay(id, :whole, months, clock.now)) else return
  @steps.add_to_hold(@saved)
  save_as_trial(id, moved)
}

pub fn end_hold() { @steps.end_hold() }

// With no day, it's the day on which this is called.
pub fn abandon(id: Int, day: Day? = none) {
  try_out(id, board => board.abandon(id, day else clock.today, clock.today))
}

pub fn restore(id: Int) { try_out(id, board => board.restore(id)) }

pub fn undo() {
  @slot.read_again()
  var board = copy @saved
  if @steps.undo(edit board) { save(board) }
}

pub fn redo() {
  @slot.read_again()
  var board = copy @saved
  if @steps.redo(edit board) { save(board) }
}
