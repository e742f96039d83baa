// What the screen shows, and what each key does.
import extra/term_ui as ui
import extra/tui { Style }
import ./app { App }
import ./grid

const page_rows = 10

// This runs again after every key or timer, so the state only changes inside a handler.
pub fn show(edit state: App) {
  title_bar(state)
  ui.canvas((edit frame) => grid.draw(edit frame, state, state.study.sheet))
  movement_keys(edit state)
  if ui.is_pressed(:char('q'), help: "quit") { ui.quit() }
  ui.key_help()
}

fn title_bar(state: App) {
  criteria = state.study.sheet.criteria
  ui.row(gap: 1, padding: (1, 0), style: Style { background: :blue, color: :white }, () => {
    ui.label("Noise dose sheet", style: Style { bold: true })
    ui.spacer()
    ui.label("8 h at {criteria.limit} dB(A), halved per {criteria.exchange_rate} dB")
  })
}

fn movement_keys(edit state: App) {
  if ui.is_pressed(:up) { state.move(-1, 0) }
  if ui.is_pressed(:down) { state.move(1, 0) }
  if ui.is_pressed(:left) { state.move(0, -1) }
  if ui.is_pressed(:right) { state.move(0, 1) }
  if ui.is_pressed(:page_up) { state.move(-page_rows, 0) }
  if ui.is_pressed(:page_down) { state.move(page_rows, 0) }
  if ui.is_pressed(:home) { state.move(0, -state.cursor.column) }
  if ui.is_pressed(:end) { state.move(0, state.study.sheet.stations.size + 1) }
}
