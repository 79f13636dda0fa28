// The steps that Undo and Redo go through. One hold of a key is one step, however often it repeats.
import extra/undo { History }
import ./board { Board }

// `is_hold_open` says that the latest step was made by a key that's still held.
pub type UndoSteps { history: History<Board>, is_hold_open: Bool = false }

pub fn UndoSteps.new() -> UndoSteps { UndoSteps { history: History<Board>.new(max_steps: 200) } }

pub fn UndoSteps.can_undo(self) -> Bool { @history.can_undo() }

pub fn UndoSteps.can_redo(self) -> Bool { @history.can_redo() }

// `before` is the board as it was before the change.
pub fn UndoSteps.add(edit self, before: Board) {
  @end_hold()
  @history.record(before)
}

// The first change that a held key makes is a step, and the rest join it.
pub fn UndoSteps.add_to_hold(edit self, before: Board) {
  if not @is_hold_open { @history.record(before) }
  @is_hold_open = true
}

pub fn UndoSteps.end_hold(edit self) { @is_hold_open = false }

// Returns false if there's no step to undo.
pub fn UndoSteps.undo(edit self, edit board: Board) -> Bool {
  @end_hold()
  @history.undo(edit board)
}

// Returns false if there's no step to redo, as there never is while a hold is open.
pub fn UndoSteps.redo(edit self, edit board: Board) -> Bool { @history.redo(edit board) }
