import ./model { Slot, World, board_of }

test "after any shifts, the score is the model's" (world: World, shifts: List<(u8, Slot)>) {
  board = board_of(world)
  var tally = Tally(board.programme, board.current.plan), shifted = copy world
  for (pick, wave) in shifts {
    move = Int(pick) % tally.plan.size
    tally.shift(move, wave)
    (office, application) = world.moves()[move]
    shifted.waves[office][application] = wave
    expect (tally.score.clashes, tally.score.excess, tally.score.total) == shifted.score()
  }
}
