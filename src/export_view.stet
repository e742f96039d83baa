// Asks where to export the comparison. `write` does the writing, so that the view needs no files.
import unicode
import extra/term_ui as ui
import extra/tui { Style }
import ./app { App }
import ./export_file { Request, Result }
import ./keys

const usual_name = "comparison.csv"

pub fn ask_name(edit state: App, write: fn(Request) -> Result) {
  ui.row(gap: 1, () => {
    ui.label("Export to:", style: Style { bold: true })
    if ui.text_input("name", edit state.typed, usual_name) {
      state.export(file_name(state.typed), may_replace: false, write: write)
    }
  })

  if ui.is_pressed(:escape) { state.cancel() }
  keys.line([("Enter", "export"), ("Esc", "cancel")])
}

fn file_name(typed: Str) -> Text {
  name = unicode.trim(typed)
  if name.is_empty() { return usual_name }
  if name.lower_ascii().ends_with(".csv") { name } else { "{name}.csv" }
}

pub fn ask_to_replace(edit state: App, name: Str, write: fn(Request) -> Result) {
  ui.text("{name} is already there. Replace it?", style: Style { bold: true })
  if ui.is_pressed(:char('y')) { state.export(name, may_replace: true, write: write) }
  if ui.is_pressed(:char('n')) or ui.is_pressed(:escape) { state.cancel() }
  keys.line([("y", "replace"), ("n", "keep")])
}
