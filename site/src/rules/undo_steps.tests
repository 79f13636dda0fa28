import ./examples { orchard, two_towns }

// Boards that are told apart by a number.
fn numbered(number: Int) -> Board { two_towns(first: orchard(lots: number)) }

test "a hold is one step, until it ends or another step comes" {
  var steps = UndoSteps(), board = numbered(7)
  for number in [1, 2] { steps.add_to_hold(numbered(number)) }
  steps.end_hold()
  steps.add_to_hold(numbered(3))
  steps.add(numbered(4))
  for number in [5, 6] { steps.add_to_hold(numbered(number)) }
  expect not steps.redo(edit board)
  for number in [5, 4, 3, 1] { expect steps.undo(edit board) and board == numbered(number) }
  expect not steps.can_undo()
}
