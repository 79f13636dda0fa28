// The board as it's saved in this browser, and the changes that can be undone.
import storage
import extra/undo { History }
import ../rules/board { Board }
import ../rules/parcel { Grip }
import ../rules/sample { sample_board }
import ./clock

var history = History<Board>.new(max_steps: 200)

// After another tab has saved, Undo would erase its work.
live slot = storage.slot("board", Board(), on.outside_change: @history.clear())

pub live is_sample = @slot.found is none
pub live saved = @slot.found else sample_board(clock.now)
pub live can_undo = @history.can_undo()
pub live can_redo = @history.can_redo()

// Makes a change as one step for Undo. One that changes nothing isn't a step.
pub fn change(make_change: fn(edit Board)) {
  @slot.read_again()
  var board = copy @saved
  make_change(edit board)
  if board == @saved { return }
  @history.record(@saved)
  @slot.set(board)
}

pub fn delay(id: Int, grip: Grip, months: Int) {
  change(board => board.delay(id, grip, months, clock.now))
}

pub fn undo() {
  @slot.read_again()
  var board = copy @saved
  if @history.undo(edit board) { @slot.set(board) }
}

pub fn redo() {
  @slot.read_again()
  var board = copy @saved
  if @history.redo(edit board) { @slot.set(board) }
}
