// What the parts of the screen share about keys.
import extra/term_ui as ui
import extra/tui { Run, Style }

// How far Page Up and Page Down move, and how tall a list in a dialog is.
pub const page_rows = 10

pub const style = Style { color: :cyan, bold: true }

// A line of keys, each with what it does.
pub fn line(keys: [(Str, Str)]) {
  var runs = List<Run>()
  for (key, action) in keys {
    runs.push(Run { text: key, style })
    runs.push(Run { text: " {action}  " })
  }

  ui.styled_text(runs, wraps: false)
}
