// What a search may change, and how much work it may do.
import ./assessment { Score }
import ./tally { Tally }
import ./units { MoveId, Plan, Wave }

// The search may put the `movable` moves in `first_wave` or any later one. A stage of it may try
// about as many as `shifts`.
pub data Scope { given: Plan, movable: List<MoveId>, first_wave: Wave, shifts: Int }

// The lower is to be preferred. Of two plans that are equally good, that has fewer new dates.
pub fn Scope.rank(self, tally: Tally) -> (Score, Int) {
  (tally.score, @movable.count(move => tally.plan[move] != @given[move]))
}

// By how much this shift raises the number of moves that have a new date.
pub fn Scope.changes_added(self, move: MoveId, from: Wave, to: Wave) -> Int {
  Int(to != @given[move]) - Int(from != @given[move])
}
