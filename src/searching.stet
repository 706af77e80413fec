// A search from the planner's side: how `f` starts it, and how it ends or is called off. The plan
// itself is found by search.stet.
//
// No key can be read while a search runs. So its proposal is kept off the board until it's known
// that the planner hasn't called it off meanwhile.
part of app

type Search =
  | idle
  | asked_for                               // It runs once the screen has said so.
  | listening(proposal: Plan, turns: Size)  // It has run, and has listened this often for a key.

// The search holds up the screen, so it waits for a frame that says what's going on.
const search_delay = 1ms

// Afterwards, it listens for a key or a signal that came meanwhile. One timer wouldn't do: the
// search or a slow frame makes it overdue, and then it goes ahead of the key. The turns add up to
// more than the 50 ms that it takes to tell Esc from the start of an arrow.
pub const listening_turns = 5
pub const listening_turn = 25ms

// Takes a search on to its next stage when that's due. The view calls this for every frame.
pub fn App.continue_search(edit self) {
  claim App.finish_search called or identical(@board, old @board)

  if @search is :asked_for and ui.after("search", search_delay) { @run_search() }

  if edit @search is :listening(_, turns) and ui.after("listen {turns}", listening_turn) {
    turns += 1
    if turns == listening_turns { @finish_search() }
  }
}

// Ends any search before the view acts on a key. Unless that key calls the search off, it's meant
// for the plan that the search leaves. A signal needs nothing here, since it just stops the view.
pub fn App.interrupt_search(edit self, event: tui.Event) {
  claim App.finish_search called or identical(@board, old @board)

  if not @is_searching() { return }
  calls_off = event is :key(:char('q') | :escape, :plain) | :key(:char('c'), :ctrl)
  if calls_off { @call_off_search() } else { @finish_search() }
}

// No frame is drawn between keys that arrive together. So if a key comes right behind `f`, and
// starts the search at once, this writes the notice on the last row itself. That takes a real
// terminal, so main calls it, ahead of the view.
pub fn App.announce_search(self) {
  ui.intercept_keys(_ => {
    if @search is :asked_for {
      ScreenIo.write("\x1b[{ScreenIo.size().1};1H\x1b[0m\x1b[2K{notices.searching}")
      ui.repaint()
    }

    false
  })
}

pub fn App.is_searching(self) -> Bool { @search is not :idle }

pub fn App.ask_for_search(edit self) {
  claim identical(@board, old @board)

  (@search, @notice) = (:asked_for, notices.searching)
}

// Does nothing unless a search has been asked for, and hasn't been run.
fn App.run_search(edit self) {
  claim identical(@board, old @board)

  if @search is not :asked_for { return }

  // The autosave can't run during the search.
  @save_draft()
  @search = :listening(search.propose(@board.programme, @board.current), 0)
}

fn App.call_off_search(edit self) {
  claim identical(@board, old @board) and @search is :idle

  (@search, @notice) = (:idle, notices.called_off)
}

// Runs the search if it has yet to run, and puts what it found on the board.
fn App.finish_search(edit self) {
  // It changes nothing, or else leaves a better plan with the same name and pins.
  spec programme = (old @board).programme.value
  claim identical(@board, old @board)
    or @board.assessment.score(programme) < (old @board).assessment.score(programme)
  claim @board.current.name == (old @board).current.name
  claim every move: MoveId { @board.is_pinned(move) == (old @board).is_pinned(move) }

  // A wave that's over has just the moves that it had.
  claim every move, wave in (old @board).current.plan {
    now = @board.current.plan[move]
    if programme.is_over(wave) or programme.is_over(now) { now == wave }
  }

  @run_search()
  :listening(proposal, _) = replace(edit @search, :idle) else return
  found = search.check(@board.programme.value, @board.current, proposal) else {
    @notice = notices.nothing_better
    return
  }

  var changed: Size = 0
  for move, wave in found { changed += Int(wave != @board.current.plan[move]) }

  before = @board.assessment.total
  @board.open(@board.current.name, found)
  @notice = notices.better_plan(changed, before, @board.assessment.total)
}
