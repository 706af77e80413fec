// The state of the interface, and what the planner can do to it.
import ./board { Board, NamedPlan }
import ./folder

pub data App { board: Board }

pub fn App.open(path: Path) -> App {
  programme = folder.read_programme(path)
  draft = NamedPlan { name: "First draft", plan: programme.first_plan() }
  App { board: Board(programme, draft) }
}
