// The numbers that the rules share.

// A quarter, counted from the programme's first wave, which is 0. A contract can end in a quarter
// that comes after the last wave.
pub type Wave = Size

// A *move* is one office changing one application. This is its position in the programme's list.
pub type MoveId = Size

// The wave of each move, by its MoveId.
pub type Plan = List<Wave>

// Whole units of the state's currency.
pub type Money = Int where it >= 0

pub type People = u32
