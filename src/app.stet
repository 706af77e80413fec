// The state of the interface, and what the planner can do to it. The search is in searching.stet.
part searching

import screen_io { ScreenIo }
import unicode
import extra/term_ui as ui
import extra/tui
import ./board { Board, NamedPlan }
import ./draft_file { DraftFile }
import ./folder
import ./notices
import ./search
import ./shelf { SavedPlan, Shelf }
import ./shelf_file { ShelfFile }
import ./stored_plan { MoveNames, StoredPlan }
import ./timetable
import ./title { TitleEnding }
import ./units { MoveId, Plan, Wave }
import ./wording

pub table Screen | key: Char | title: Str {
  board          | '1'       | "Board"
  contracts      | '2'       | "Contracts"
  converters     | '3'       | "Converters"
  plans          | '4'       | "Plans"
  timetables     | '5'       | "Timetables"
  help           | '?'       | "Help"
}

// A Size here is a position on the shelf.
pub type Question =
  | name_to_save
  | replace(name: Text, dropped: List<MoveNames>)
  | delete(Size)
  | leave_draft_for(Size)

pub type App {
  path: Path,
  pub readonly board: Board,
  pub readonly draft_file: DraftFile,
  shelf_file: ShelfFile,
  pub screen: Screen = :board,
  pub selected: MoveId = 0,
  pub selected_contract: Size = 0,
  pub selected_converter: Size = 0,
  pub selected_office: Size = 0,
  // A row of the comparison, which has the cheapest plan first.
  pub selected_plan: Size = 0,
  // The leftmost wave on the screen.
  pub first_shown: Wave = 0,
  pub question: Question? = none,
  pub typed_name: Text = "",
  search: Search = :idle,
  // What came of the last key. The next one clears both.
  pub notice: Text = "",
  pub warning: Text = "",
}
  // Nothing that the planner does can lose the quarter of a move that's missing.
  claim every method { identical(@draft_file.at_start, old @draft_file.at_start) }

  // Only saving under a name can give up the quarters that are outside the waves.
  claim every method except [accept_name, confirm, save_as] {
    @draft_file.has_accepted_waves == old @draft_file.has_accepted_waves
  }

  // The saved plans are fitted to the board's programme.
  claim every saved in @shelf_file.shelf.plans { saved.is_fitted_to(@board.programme.value) }

  // Only saving or deleting a plan changes the shelf.
  claim every method except [accept_name, confirm, save_as, delete] {
    identical(@shelf_file.shelf, old @shelf_file.shelf)
  }

  // Only moving or pinning something, or slipping, finding or opening a plan, can put a plan out of
  // reach of undo and redo.
  claim every method except [
    shift_selected,
    gather_office,
    slip,
    toggle_pin,
    continue_search,
    interrupt_search,
    finish_search,
    ask_to_open,
    open_saved,
    confirm,
  ] { @board.reaches_same_plans(old @board) }

// Whether a yes to this question gives up the saved plan that's at this position.
spec fn is_given_up(question: Question?, at: Int, saved: SavedPlan) -> Bool {
  match question {
    some(:replace(name, _)) => saved.stored.name == name
    some(:delete(position)) => at == position
    else => false
  }
}

pub fn App.open(path: Path) -> App {
  // The shelf starts with all that the file has, so that the next save keeps it.
  claim if succeeds {
    any folder.read_plans(_) returned plans { result.shelf().holds(plans) }
  }

  // The same goes for the draft.
  claim if succeeds {
    any folder.read_draft(_) returned found {
      if found is some(stored) { identical(result.draft_file.at_start.value, stored) }
    }
  }

  programme = folder.read_programme(path)
  folder.finish_saves(path)
  (draft_file, start) = DraftFile.open(path, programme)
  shelf_file = ShelfFile.open(path, programme)
  App {
    path,
    board: Board(programme, start.named),
    draft_file,
    shelf_file,
    notice: wording.adjusted(start.adjusted),
    warning: notices.lost_pins(start.unpinned.size),
  }
}

pub fn App.shelf(self) -> read Shelf { @shelf_file.shelf }

pub fn App.has_draft_to_save(self) -> Bool { @draft_file.is_save_due(@board) }

pub fn App.save_draft(edit self) {
  claim before folder.save_draft(_, written) { (old @draft_file).may_write(old @board, written) }

  @draft_file.save_if_due(@board)
}

pub fn App.save_lost_pins(edit self) {
  // No quarter changes, and nor does the pin of a move that's missing.
  claim before folder.save_draft(_, written) {
    at_start = (old @draft_file).at_start.value
    identical(written.offices, at_start.offices)
      and written.matches_outside((old @board).programme.value, at_start)
  }

  @draft_file.save_lost_pins(@board.programme.value)
}

pub fn App.selected_wave(self) -> Wave { @board.current.plan[@selected] }

pub fn App.shift_selected(edit self, quarters: Int) {
  wave = @selected_wave() + quarters
  if @board.is_pinned(@selected) {
    @notice = notices.pinned
  } else if wave < 0 {
    @notice = notices.no_earlier_wave
  } else if wave > @board.programme.last_wave() {
    @notice = notices.no_later_wave
  } else {
    @board.move_to([@selected], wave)
  }
}

// Puts all of the selected office's applications in the selected one's wave, unless they're pinned.
pub fn App.gather_office(edit self) {
  moves = @board.programme.moves_of(@board.programme.moves[@selected].office)
  @board.move_to(moves, @selected_wave())
  left = moves.count(move => @board.current.plan[move] != @selected_wave())
  if left > 0 { @notice = notices.left_behind(left) }
}

// Delays the selected move's wave and all later ones by a quarter, apart from pinned moves.
pub fn App.slip(edit self) {
  // No move becomes earlier, or more than a quarter later, and the earlier waves keep theirs.
  spec was = (old @board).current.plan
  claim every move, wave in was {
    now = @board.current.plan[move]
    wave <= now <= wave + 1 and if wave < was[old @selected] { now == wave }
  }

  claim @selected == old @selected

  (first, before) = (@selected_wave(), @board.assessment.total)
  slipped = @board.slip_from(first) else {
    // Otherwise a move that the program put in the last wave would follow into the new one.
    @draft_file.request_save()
    @notice = notices.slip_refused
    return
  }

  @notice = notices.slipped(slipped, before, @board.assessment.total)
  left = @board.current.pins.count(move => @board.current.plan[move] >= first)
  if left > 0 { @notice += "\n{notices.left_behind(left)}" }
}

pub fn App.toggle_pin(edit self) { @board.toggle_pin(@selected) }

pub fn App.undo(edit self) {
  if not @board.undo() { @notice = notices.nothing_to_undo }
}

pub fn App.redo(edit self) {
  if not @board.redo() { @notice = notices.nothing_to_redo }
}

pub fn App.plan_title(self) -> Text {
  // The name stands alone just if the saved plan of that name has the board's quarter for every
  // move.
  claim (result == @board.current.name) == any saved in @shelf().plans {
    saved.stored.name == @board.current.name
      and saved.stored.agrees_with(@board.programme.value, @board.current.plan)
  }

  if @shelf().find(@board.current.name) is some(at)
      and @shelf().plans[at].plan == @board.current.plan {
    @shelf().plans[at].title()
  } else {
    TitleEnding.draft.after(@board.current.name)
  }
}

pub fn App.ask_for_name(edit self) { (@question, @typed_name) = (:name_to_save, "") }

// A blank name stands for the one that the plan already has.
pub fn App.accept_name(edit self) {
  // Nobody has said yes, so every saved plan is written back as it was.
  claim before folder.save_plans(_, written) {
    every saved in (old self).shelf().plans { saved.is_in(written) }
  }

  claim identical(@shelf(), (old self).shelf()) or @shelf_file.is_written()

  // The question has the moves that a yes would drop.
  claim if @question is some(:replace(asked, dropped)) {
    any saved in @shelf().plans {
      saved.stored.name == asked and dropped == saved.stored.missing_moves(@board.programme.value)
    }
  }

  typed = unicode.trim(@typed_name)
  name: Text = if typed.is_empty() { @board.current.name } else { typed }
  @question = none
  if @shelf().find(name) is some(at) {
    @question = :replace(name, @shelf().plans[at].stored.missing_moves(@board.programme.value))
  } else if TitleEnding.found_in(name) is some(ending) {
    @notice = notices.name_refused(ending)
  } else {
    @save_as(name)
  }
}

pub fn App.confirm(edit self) {
  // Only the plan that was asked about can be lost or changed.
  claim before folder.save_plans(_, written) {
    every at, saved in (old self).shelf().plans {
      is_given_up(old @question, at, saved.value) or saved.is_in(written)
    }
  }

  claim identical(@shelf(), (old self).shelf()) or @shelf_file.is_written()

  // A yes to replacing or deleting a saved plan costs none of the board's.
  claim old @question is some(:leave_draft_for(_)) or @board.reaches_same_plans(old @board)

  question = @question.take() else return
  match question {
    :name_to_save => panic("a name is typed, and not confirmed")
    :replace(name, _) => @save_as(name)
    :delete(at) => @delete(at)
    :leave_draft_for(at) => @open_saved(at)
  }
}

pub fn App.ask_to_open(edit self, at: Size) {
  // A plan that isn't saved stays on the board until the planner has answered.
  claim if every saved in @shelf().plans { saved.plan != (old @board).current.plan } {
    identical(@board, old @board) and @question == :leave_draft_for(at)
  }

  is_kept = @shelf().plans.any(saved => saved.plan == @board.current.plan)
  if is_kept { @open_saved(at) } else { @question = :leave_draft_for(at) }
}

fn App.open_saved(edit self, at: Size) {
  claim @board.current.name == @shelf().plans[at].stored.name
  claim @board.current.plan == @shelf().plans[at].plan

  saved = @shelf().plans[at]
  pin_count = @board.current.pins.size
  @board.open(saved.stored.name, saved.plan)
  (@screen, @notice) = (:board, wording.adjusted(saved.adjusted))
  @warning = notices.lost_pins(pin_count - @board.current.pins.size)
}

fn App.delete(edit self, at: Size) {
  name = @shelf().plans[at].stored.name
  var next = copy @shelf()
  next.remove(at)
  @shelf_file.save(next) catch problem {
    @notice = notices.plans_not_saved(problem.message)
    return
  }

  @notice = notices.deleted(name)
}

fn App.save_as(edit self, name: Str) {
  // What's written has the board's plan, under that name.
  claim before folder.save_plans(_, written) {
    named_plan = NamedPlan { name, plan: (old @board).current.plan }
    any stored in written {
      identical(stored, StoredPlan((old @board).programme.value, named_plan))
    }
  }

  // A save that fails doesn't accept the waves.
  claim @draft_file.has_accepted_waves
    == (old @draft_file.has_accepted_waves or folder.save_plans returned _)

  programme = @board.programme
  named = NamedPlan { name, plan: @board.current.plan }
  var next = copy @shelf()
  next.put(SavedPlan(programme.value, StoredPlan(programme.value, named)))
  @shelf_file.save(next) catch problem {
    @notice = notices.plans_not_saved(problem.message)
    return
  }

  @board.rename(name)
  @draft_file.accept_waves()
  @notice = notices.saved(name)
}

pub fn App.write_timetables(edit self) {
  @draft_file.request_save()
  timetables = timetable.for_every_office(@board, @plan_title())
  folder.save_timetables(@path, timetables) catch problem {
    @notice = notices.timetables_not_written(problem.message)
    return
  }

  @notice = notices.timetables_written(timetables.size, @path)
  others = folder.files_beside(@path, timetables) catch problem {
    @warning = notices.timetables_not_listed(problem.message)
    return
  }

  @warning = notices.out_of_date(others)
}
