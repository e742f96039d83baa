// Runs the view with no terminal, for tests.
import extra/term_ui as ui
import extra/tui { Color, Frame }
import ./app { App }
import ./study { Study }
import ./view

pub const up = "\x1b[A"
pub const down = "\x1b[B"
pub const right = "\x1b[C"
pub const left = "\x1b[D"
pub const home = "\x1b[H"
pub const end = "\x1b[F"
pub const page_up = "\x1b[5~"
pub const page_down = "\x1b[6~"
pub const delete = "\x1b[3~"
pub const backspace = "\x7f"
pub const escape = "\x1b"
pub const clear = "\x15"      // Ctrl-U empties an answer.
pub const line_end = "\x05"   // Ctrl-E goes to the end of an answer.
pub const interrupt = "\x03"  // Ctrl-C

pub type Driver { pub state: App, pub session: ui.Session }

pub fn Driver.new(take study: Study, size: (Int, Int) = (80, 24)) -> Driver {
  Driver { state: App.new(study), session: ui.Session.new(size) }
}

pub fn Driver.frame(edit self) -> Frame {
  @session.render((edit provider) => with ui.View = edit provider {
    view.show(edit @state, _ => :written)
  })
}

// Types the keys one at a time, so an Esc is never Alt, and returns the text on the screen.
pub fn Driver.press(edit self, keys: Str) -> Text {
  @session.send_keys(keys, uses_alt: false)
  @frame().text()
}

pub fn Driver.highlighted(edit self) -> Text { ui.highlighted_text(@frame()).trim() }

// Returns the words of this color on the first line that contains `text`.
pub fn Driver.words_in(edit self, color: Color, text: Str) -> Text {
  frame = @frame()
  row = frame.text().lines().find_where(line => line.contains(text))
    else panic("{text} isn't in\n{frame.text()}")
  colored = frame.runs()[row].filter(run => run.style.color == color)
  colored.map(run => run.text).join(" ").words().list().join(" ")
}

// Returns the first line that starts with this text, with single spaces between its words.
pub fn line_of(screen: Str, start: Str) -> Text {
  lines = screen.lines().map(line => line.words().list().join(" "))
  lines.first_where(line => line.starts_with(start)) else "no such line in\n{screen}"
}
