// The keys, and what the marks on the board mean.
import ./details

const help = """
  Up, Down     Choose a row. Page Up, Page Down, Home and End go further.
  Left, Right  Move the chosen application to an earlier or a later wave.
  o            Bring the office's other applications to that wave too.
  >            Slip all unpinned moves, from the chosen wave on, a quarter.
  p            Pin the chosen move where it is, or unpin it.
  f            Find a better plan, leaving pinned moves and past waves.
  u, r         Undo and redo.
  s            Save the plan under a name, to compare it with others.
  1 to 5, Tab  Change the screen.
  q            Quit. The draft is saved as you work.

  ───  The office is on the old software.
  340  It moves on the first day of this wave, with 340 people to train.
  ···  It's on the new software.
  !    The wave is overfilled: it has more people than trainers' places.
  #    A clash: the move is in a blackout, when its office can't move.
  @    The move is pinned, so it stays in its quarter.
  *    A straggler, which keeps its old contract alive past a renewal.
  ━━━  A contract is paid for, until the end of the quarter by its name.
  ═══  A converter runs, because two linked offices differ.

  "Cost of moving it" is how the total would change for each other wave.
  """

pub fn show() {
  details.show("Keys and marks", help.lines().map(line => "{line}"))
}
