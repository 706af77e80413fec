import ./programme_file

fn sample_board() -> Board {
  programme = programme_file.read(programme_file.sample)
  Board(programme, NamedPlan { name: "Draft", plan: programme.first_plan() })
}

test "the marks follow a move, its undoing and its redoing" {
  var board = sample_board()
  expect board.assessment.overfilled.is_empty()
  board.move_to([2, 3], 0)
  expect board.current.plan[2] == 0 and board.assessment.overfilled == [0]
  expect board.undo() and board.current == sample_board().current
  expect board.assessment.overfilled.is_empty() and not board.undo()
  expect board.redo() and board.assessment.overfilled == [0] and not board.redo()
}

test "a move to the same wave isn't a step to undo" {
  var board = sample_board()
  board.move_to([0], board.current.plan[0])
  expect not board.undo()
}

test "a new move forgets what was undone" {
  var board = sample_board()
  board.move_to([0], 5)
  expect board.undo()
  board.move_to([1], 5)
  expect not board.redo()
}

test "a move changes the total by just what was foretold" (steps: List<(u8, u8)>) {
  var board = sample_board()
  for (pick, place) in steps {
    (move, wave) = (Int(pick) % 21, Int(place) % 12)
    expected = board.assessment.total + board.cost_of_moving(move, wave)
    board.move_to([move], wave)
    expect board.assessment.total == expected
  }
}
