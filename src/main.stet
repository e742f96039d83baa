// noisedose FILE
//
// Adds up the noise dose of each job in a factory, and tries changes that would reduce it.
import cli
import io
import json
import screen_io { ScreenIo }
import system
import terminal
import extra/term_ui as ui
import ./app { App }
import ./export_file
import ./sheet_file { Problem, SheetFile }
import ./view

// Adds up each job's daily noise dose, on the sheet in FILE. Edits are saved there as they're made.
data Options { file: cli.File }

Options is cli.Cli { file as "FILE" }

// How long the program has to finish after a signal such as SIGTERM.
const time_to_stop = 5s
const save_delay = 250ms

// How often the file is looked at when there's nothing to save.
const check_interval = 2s

type State { app: App, file: SheetFile }

// After a failure, the user can go on working while the save is tried again.
fn autosave(path: Path, edit state: State) {
  is_due = if state.file.is_current(state.app.study) {
    ui.every("check", check_interval)
  } else {
    ui.every("save", save_delay)
  }

  if is_due {
    state.app.save_problem = none
    state.file.save(path, state.app.study) catch problem {
      state.app.save_problem = problem.message
    }
  }
}

// Takes over the terminal, runs the view until it ends, and then puts the terminal back.
fn run_on_screen(path: Path, edit state: State) -> ui.Ending {
  // The mouse does nothing here, so it's left to the terminal for selecting text.
  options = ui.Options { uses_mouse: false }
  (ending, received) = terminal.full_screen(time_to_stop, screen => with ScreenIo = screen.io() {
    ui.run(edit state, options, (edit draft, edit provider) => with ui.View = edit provider {
      view.show(edit draft.app, request => export_file.write(request, path))
      autosave(path, edit draft)
    })
  }) catch e {
    fail Problem { message: "can't use the terminal: {e}" }
  }

  // If a signal stopped the program, it exits by that signal once main has returned.
  if received is some(signal) { Signals.exit_with_signal(signal) }
  ending
}

fn run(path: Path) -> ui.Ending {
  file = sheet_file.load(path)
  var state = State { app: App.new(file.saved), file }
  ending = run_on_screen(path, edit state)
  state.file.save(path, state.app.study) catch problem {
    // With a number on each line, as in the file, its start would scroll out of reach.
    Console.print(json.encode(state.app.study))
    fail Problem { message: "can't save the sheet, so it's printed above: {problem.message}" }
  }

  ending
}

fn main() -> u8 {
  options = cli.read<Options>("noisedose") catch e { return cli.report(e) }
  ending = run(options.file.path()) catch problem {
    return io.report(1, "noisedose: {system.unquoted_line(problem.message)}")
  }

  match ending {
    :quit => 0
    :interrupted => 130  // as a shell reports Ctrl-C
  }
}
