// The questions that are asked before a plan is saved, or anything is lost.
import extra/term_ui as ui
import ./app { App }

pub fn show(edit app: App) {
  question = app.question else return
  match question {
    :name_to_save => ask_for_name(edit app)
    :replace(name) => confirm(edit app, "Replace the saved plan \"{name}\"?")
    :delete(at) =>
      confirm(edit app, "Delete \"{app.shelf.plans[at].stored.name}\"? That can't be undone.")
    :leave_draft_for(_) =>
      confirm(edit app, "The board's plan hasn't been saved. Open this one instead?")
  }
}

fn ask_for_name(edit app: App) {
  ui.dialog("name", "Save the plan as", () => {
    if ui.text_input("name", edit app.typed_name, placeholder: app.board.current.name) {
      app.accept_name()
    }

    if ui.is_pressed(:escape, help: "cancel") { app.question = none }
    ui.key_help()
  })
}

fn confirm(edit app: App, question: Str) {
  // Only y is a yes.
  claim before App.confirm(_) {
    last ui.is_pressed(key, _, _) returned true and key == :char('y')
  }

  ui.dialog("confirm", "Are you sure?", () => {
    ui.text(question)
    if ui.is_pressed(:char('y'), help: "yes") { app.confirm() }
    if ui.is_pressed(:char('n'), help: "no") or ui.is_pressed(:escape) { app.question = none }
    ui.key_help()
  })
}
