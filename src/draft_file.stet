// Decides when draft.json is written, and with what.
import ./board { Board, NamedPlan }
import ./folder
import ./programme { Programme }
import ./stored_plan { Restored, StoredPlan }
import ./units { MoveId }

// A save is due unless the board has the plan that it's `settled` on.
type Status =
  | settled(NamedPlan)  // Starting the program again now would show this plan.
  | requested           // The plan is to be saved even if nothing was moved.
  | failed(Text)        // This is why the last save failed. The file may hold either draft.

pub type DraftFile {
  path: Path,
  // What the file had at the start. It may have moves that the programme no longer has, and
  // quarters that are outside the waves, so each save starts from this.
  pub readonly at_start: Frozen<StoredPlan>,
  // The moves that it had pinned in quarters that they couldn't keep.
  lost_pins: List<MoveId>,
  // Whether the quarters that are outside the waves have since been given up.
  pub readonly has_accepted_waves: Bool = false,
  status: Status,
}
  claim @at_start.has_only_quarters()

// Also returns what the board starts with, which is a first plan if there's no draft.
pub fn DraftFile.open(path: Path, programme: Programme) -> (DraftFile, Restored) {
  // It starts with all that the file has, so that the next save keeps it.
  claim if succeeds {
    any folder.read_draft(_) returned found {
      if found is some(stored) { identical(result.0.at_start.value, stored) }
    }
  }

  found = folder.read_draft(path)
  start = if found is some(stored) {
    stored.restore(programme)
  } else {
    Restored { named: NamedPlan { name: "First plan", plan: programme.first_plan() }, adjusted: 0 }
  }

  file = DraftFile {
    path,
    at_start: Frozen.of(found else StoredPlan.empty()),
    lost_pins: start.unpinned,
    status: :settled(start.named),
  }

  (file, start)
}

pub fn DraftFile.is_save_due(self, board: Board) -> Bool {
  not (@status is :settled(named) and named == board.current)
}

// Why the draft couldn't be saved, for as long as it can't.
pub fn DraftFile.problem(self) -> Str? {
  if @status is :failed(message) { message } else { none }
}

// Has the draft saved even if nothing was moved. Until then, the waves that the program chose at
// the start are chosen afresh at the next one, and an edit to the programme can change them.
pub fn DraftFile.request_save(edit self) {
  if @status is :settled(_) { @status = :requested }
}

// From now on each move is saved in the wave where it's shown, even if its own quarter is outside
// the waves.
pub fn DraftFile.accept_waves(edit self) {
  @has_accepted_waves = true
  @request_save()
}

// What's written has the board's pins, and every missing move as it was at the start. It has the
// board's plan too, but with the moves' own quarters until the waves have been accepted.
pub spec fn DraftFile.may_write(self, board: Board, written: StoredPlan) -> Bool {
  (programme, named) = (board.programme.value, board.current)
  written.has_pins(programme, named.pins)
    and written.matches_outside(programme, @at_start.value)
    and if @has_accepted_waves {
      written.agrees_with(programme, named.plan)
    } else {
      written.keeps_own_quarters(programme, named, @at_start.value)
    }
}

pub fn DraftFile.save_if_due(edit self, board: Board) {
  claim before folder.save_draft(_, written) { (old self).may_write(board, written) }

  if not @is_save_due(board) { return }
  draft = if @has_accepted_waves {
    @at_start.updated_as_shown(board.programme.value, board.current)
  } else {
    @at_start.updated_keeping_quarters(board.programme.value, board.current)
  }

  folder.save_draft(@path, draft) catch problem {
    @status = :failed(problem.message)
    return
  }

  @status = :settled(board.current)
}

// For before the first key. It leaves the draft's quarters alone, so that those still come back if
// the edit that cost the pins was a mistake.
pub fn DraftFile.save_lost_pins(edit self, programme: Programme) {
  if @lost_pins.is_empty() { return }
  var draft = copy @at_start.value
  draft.unpin(programme, @lost_pins)
  folder.save_draft(@path, draft) catch problem { @status = :failed(problem.message) }
}
