import ./programme_file

fn sample_board() -> Board {
  programme = programme_file.read(programme_file.sample)
  Board(programme, NamedPlan { name: "Draft", plan: programme.first_plan() })
}

test "the marks follow a move, its undoing and its redoing" {
  var board = sample_board()
  expect board.assessment.overfilled.is_empty()
  board.move_to([2, 3], 0)
  expect board.current.plan[2] == 0 and board.assessment.overfilled == [0]
  expect board.undo() and board.current == sample_board().current
  expect board.assessment.overfilled.is_empty() and not board.undo()
  expect board.redo() and board.assessment.overfilled == [0] and not board.redo()
}

test "a move to the same wave isn't a step to undo" {
  var board = sample_board()
  board.move_to([0], board.current.plan[0])
  expect not board.undo()
}

test "a new move forgets what was undone" {
  var board = sample_board()
  board.move_to([0], 5)
  expect board.undo()
  board.move_to([1], 5)
  expect not board.redo()
}

test "a slip is one step, and forgets what was undone" {
  var board = sample_board()
  board.move_to([0], 5)
  expect board.undo() and board.slip_from(4) == 11 and not board.redo()
  expect board.undo() and board.current == sample_board().current and not board.undo()
}

test "a slip that's refused, or finds only pinned moves, leaves what can be redone" {
  var board = sample_board()
  board.move_to([20], 11)
  is_pinned = each(false, true)
  if is_pinned { board.toggle_pin(20) }
  before = board.current
  board.move_to([0], 5)
  expect board.undo()

  expect board.slip_from(11) == if is_pinned { some(0) } else { none }
  expect board.current == before
  expect board.redo() and board.current.plan[0] == 5
}

test "a move changes the total by just what was foretold" (steps: List<(u8, u8)>) {
  var board = sample_board()
  for (pick, place) in steps {
    (move, wave) = (Int(pick) % 21, Int(place) % 12)
    expected = board.assessment.total + board.cost_of_moving(move, wave)
    board.move_to([move], wave)
    expect board.assessment.total == expected
  }
}
