// The questions that are asked before a plan is saved, or anything is lost.
import printf
import unicode
import extra/term_ui as ui
import ./app { App }
import ./stored_plan { MoveNames }
import ./styles
import ./wording

// A name of this width fits on one of a dialog's rows.
const max_name_width = 40

pub fn show(edit app: App) {
  question = app.question else return
  match question {
    :name_to_save => ask_for_name(edit app)
    :replace(name, dropped) => ask_to_replace(edit app, name, dropped)
    :delete(at) =>
      confirm(edit app, "Delete \"{app.shelf().plans[at].stored.name}\"? That can't be undone.")
    :leave_draft_for(_) =>
      confirm(edit app, "The board's plan hasn't been saved. Open this one instead?")
  }
}

fn ask_for_name(edit app: App) {
  ui.dialog("name", "Save the plan as", () => {
    if ui.text_input("name", edit app.typed_name, placeholder: app.board.current.name) {
      app.accept_name()
    }

    if ui.is_pressed(:escape, help: "cancel") { app.question = none }
    ui.key_help()
  })
}

fn ask_to_replace(edit app: App, name: Str, dropped: [MoveNames]) {
  // A long name mustn't push the warning off the screen.
  shown: Text = if dropped.is_empty() {
    name
  } else {
    unicode.truncate(printf.replace_control_chars(name), max_name_width)
  }

  confirm(edit app, "Replace the saved plan \"{shown}\"?", drop_warning(dropped))
}

// Warns of the moves that a saved plan will lose if it's replaced. The names have a line of their
// own, so that they're the only part that a dialog can be too narrow for.
fn drop_warning(moves: [MoveNames]) -> List<Text> {
  (office, application) = moves.first() else return []
  [
    "{wording.move_count(moves.size)} will be dropped from it,",
    "which the programme no longer has{if moves.size == 1 { ":" } else { ", such as" }}",
    "{office} / {application}",
  ]
}

// Each line of the warning takes one row.
fn confirm(edit app: App, question: Str, warning: [Text] = []) {
  // Only y is a yes.
  claim before App.confirm(_) {
    last ui.is_pressed(key, _, _) returned true and key == :char('y')
  }

  ui.dialog("confirm", "Are you sure?", () => {
    ui.text(question)
    for line in warning { ui.label(line, style: styles.bad) }
    if ui.is_pressed(:char('y'), help: "yes") { app.confirm() }
    if ui.is_pressed(:char('n'), help: "no") or ui.is_pressed(:escape) { app.question = none }
    ui.key_help()
  })
}
