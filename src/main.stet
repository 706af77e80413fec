// waves [--sample] FOLDER
//
// Shows the programme that's in FOLDER on a board, until the planner quits.
import cli
import io
import screen_io { ScreenIo }
import system
import terminal
import extra/term_ui as ui
import ./app { App }
import ./dialogs
import ./folder { Problem }
import ./shelf_file { ShelfFile }
import ./view

// A saved plan is never lost or changed unless the planner agrees to it. Only two methods write the
// plans, and their own claims say what each keeps. The one that can give a plan up needs a yes.
claim never uses folder.save_plans except [App.accept_name, App.confirm]
claim never uses App.confirm except [dialogs.confirm]

// Both go by way of the check that no other program has changed the file.
claim never uses folder.save_plans except [ShelfFile.save]

// Only two methods write the draft, and they keep the moves that the programme no longer has.
claim never uses folder.save_draft except [App.save_draft, App.save_lost_pins]

// Nothing else touches a file.
claim never uses files except [
  files.read,
  folder.lock,
  folder.add_sample,
  folder.finish_saves,
  folder.save_draft,
  folder.save_plans,
  folder.save_timetables,
]

// Plans the quarterly waves in which offices move to new software.
data Options {
  folder: cli.File,  // the folder that has programme.json
  sample: Bool,      // first write a sample programme.json there
}

Options is cli.Cli { folder as "FOLDER" }

// How long the program has to finish after a signal such as SIGTERM.
const time_to_stop = 5s

// Takes over the terminal, runs the view until it ends, and then puts the terminal back.
fn run_on_screen(edit app: App) -> ui.Ending {
  // Esc and a quick second key are two keys here, since nothing uses Alt.
  options = ui.Options { uses_alt: false }
  (ending, received) = terminal.full_screen(time_to_stop, screen => with ScreenIo = screen.io() {
    // This waits for the terminal, so that no pin goes without the planner being told.
    app.save_lost_pins()
    ui.run(edit app, options, (edit draft, edit provider) => with ui.View = edit provider {
      draft.announce_search()
      view.show(edit draft)
    })
  }) catch e {
    fail Problem { message: "can't use the terminal: {e}" }
  }

  // If a signal stopped the program, it exits by that signal once main has returned.
  if received is some(signal) { Signals.exit_with_signal(signal) }
  ending
}

fn run(options: Options) -> ui.Ending {
  path = options.folder.path()
  if options.sample { folder.add_sample(path) }
  _lock = folder.lock(path)
  var app = App.open(path)
  ending = run_on_screen(edit app) catch problem {
    app.save_draft()
    fail problem
  }

  app.save_draft()
  if app.draft_file.problem() is some(message) {
    fail Problem { message: "the last changes are lost: {message}" }
  }

  ending
}

fn main() -> u8 {
  options = cli.read<Options>("waves") catch e { return cli.report(e) }
  ending = run(options) catch problem {
    return io.report(1, "waves: {system.unquoted_line(problem.message)}")
  }

  match ending {
    :quit => 0
    :interrupted => 130  // as a shell reports Ctrl-C
  }
}
