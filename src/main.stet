// noisedose FILE
//
// Adds up the noise dose of each job in a factory, and tries changes that would reduce it.
import cli
import io
import screen_io { ScreenIo }
import system
import terminal
import extra/term_ui as ui
import ./app { App }
import ./sheet_file
import ./view

// Adds up each job's daily noise dose, on the sheet in FILE.
data Options { file: cli.File }

Options is cli.Cli { file as "FILE" }

// How long the program has to finish after a signal such as SIGTERM.
const time_to_stop = 5s

// Takes over the terminal, runs the view until it ends, and then puts the terminal back.
fn run_on_screen(edit app: App) -> ui.Ending {
  (ending, received) = terminal.full_screen(time_to_stop, screen => with ScreenIo = screen.io() {
    ui.run(edit app, (edit draft, edit provider) => with ui.View = edit provider {
      view.show(edit draft)
    })
  })

  // If a signal stopped the program, it exits by that signal once main has returned.
  if received is some(signal) { Signals.exit_with_signal(signal) }
  ending
}

fn main() -> u8 {
  options = cli.read<Options>("noisedose") catch e { return cli.report(e) }
  study = sheet_file.load(options.file.path()) catch problem {
    return io.report(1, "noisedose: {system.unquoted_line(problem.message)}")
  }

  var app = App.new(study)
  ending = run_on_screen(edit app) catch e {
    return io.report(1, "noisedose: can't use the terminal: {e}")
  }

  // Save the user's work however it ended, but act on what they chose only after a quit.
  match ending {
    :quit => 0
    :interrupted => 130  // as a shell reports Ctrl-C
  }
}
