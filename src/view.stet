// What the screen shows, and what each key does.
import extra/term_ui as ui
import extra/tui { Run, Style }
import ./advice_view
import ./app { App }
import ./changes_view
import ./entry { Question }
import ./export_file { Request, Result }
import ./export_view
import ./grid
import ./keys
import ./plan_view
import ./sheet { Sheet, Station }

const alarm = Style { color: :red, bold: true }

// A long question mustn't push the answer off the screen, so it gets at most this share of a row.
const max_question_percent = 72

// This runs again after every key or timer, so the state only changes inside a handler.
pub fn show(edit state: App, write_export: fn(Request) -> Result) {
  ui.intercept_keys(_ => {
    state.notice = none
    false
  })

  shown = state.shown_sheet()
  title_bar(state)
  ui.canvas((edit frame) => grid.draw(edit frame, state, shown))
  advice_view.panel(state, shown)
  ui.column(padding: (1, 0), () => {
    if state.save_problem is some(problem) {
      ui.text("NOT SAVED: {problem}. If you quit, the sheet is printed instead.", style: alarm)
    }

    changes_view.misfit_warning(state)
    status_line(state, shown)
    match state.mode {
      :browsing => browse(edit state)
      :asking(question) => ask(edit state, question)
      :swapping(job, station) => choose_swap(edit state, job, station)
      :suggesting(job, suggestions) => advice_view.dialog(edit state, shown, job, suggestions)
      :planning(plan) => plan_view.dialog(edit state, plan)
      :listing_changes => changes_view.dialog(edit state)
      :helping => help(edit state)
      :naming_export => export_view.ask_name(edit state, write_export)
      :confirming_replace(name) => export_view.ask_to_replace(edit state, name, write_export)
    }
  })
}

fn title_bar(state: App) {
  criteria = state.study.sheet.criteria
  changes = state.study.changes.size.with_noun("change", "changes")
  (which, style) = if state.is_showing_changes() {
    ("with {changes}", Style { background: :yellow, color: :black })
  } else {
    ("as measured", Style { background: :blue, color: :white })
  }

  ui.row(gap: 1, padding: (1, 0), style: style, () => {
    ui.label("Noise dose sheet, {which}", style: Style { bold: true })
    ui.spacer()
    ui.label("8 h at {criteria.limit} dB(A), halved per {criteria.exchange_rate} dB")
  })
}

// The station's settings share a row with the notice, so that they don't cost a job in view. They
// go below one that would have to be cut for them.
fn status_line(state: App, shown: Sheet) {
  message = notice(state, shown)
  wraps = state.notice is not none
  station = state.cursor.station() else return ui.styled_text([message], wraps)
  settings = settings_text(state.study.sheet.stations[station])
  ui.with_size(height: :fit, children: (columns, _) => {
    spare = columns - tui.display_width(message.text) - tui.display_width(settings)
    if spare >= 2 {
      ui.styled_text([message, Run { text: " ".repeat(spare) + settings }], wraps: false)
    } else {
      ui.styled_text([message], wraps)
      ui.label(settings, align: :right)
    }
  })
}

fn settings_text(station: Station) -> Text {
  kept = if station.is_kept { "yes" } else { "no" }
  "Can lose: {station.can_lose_text(unit: " dB")}  Kept: {kept}"
}

// With nothing to report, it says which cell this is, since the grid shortens long names.
fn notice(state: App, shown: Sheet) -> Run {
  match state.notice {
    some(:news(message)) => Run { text: message, style: Style { color: :green } }
    some(:warning(message)) => Run { text: message, style: alarm }
    none => Run { text: if state.mode is :browsing { cell_hint(state, shown) } else { "" } }
  }
}

fn cell_hint(state: App, shown: Sheet) -> Text {
  cell = state.cursor.cell() else return "Press s to add a station, and j to add a job."
  "{Question.cell(cell).wording(state.study)}: {entry.cell_text(shown, cell)}"
}

fn browse(edit state: App) {
  movement_keys(edit state)
  if ui.is_pressed(:enter) { state.edit_cell(none) }
  for digit in "0123456789".chars {
    if ui.is_pressed(:char(digit)) { state.edit_cell(digit) }
  }

  if ui.is_pressed(:delete) or ui.is_pressed(:backspace) { state.erase() }
  if ui.is_pressed(:char('=')) { state.fill_shift() }
  if ui.is_pressed(:char('s')) { state.ask(:new_station) }
  if ui.is_pressed(:char('j')) { state.ask(:new_job) }
  if ui.is_pressed(:char('l')) { state.ask(:limit) }
  if ui.is_pressed(:char('h')) { state.ask(:exchange_rate) }
  if ui.is_pressed(:char('x')) { state.ask_can_lose() }
  if ui.is_pressed(:char('k')) { state.toggle_kept() }
  if ui.is_pressed(:char('m')) { state.start_quieting() }
  if ui.is_pressed(:char('w')) { state.start_swap() }
  if ui.is_pressed(:char('b')) { state.list_suggestions() }
  if ui.is_pressed(:char('d')) { state.ask(:suggested_cut) }
  if ui.is_pressed(:char('p')) { state.show_plan() }
  if ui.is_pressed(:char('c')) { state.list_changes() }
  if ui.is_pressed(:char('e')) { state.start_export() }
  if ui.is_pressed(:char('?')) { state.show_help() }
  if ui.is_pressed(:tab) { state.switch_sheet() }
  if ui.is_pressed(:char('v')) { state.switch_units() }
  if ui.is_pressed(:char('u')) { state.undo() }
  if ui.is_pressed(:char('r')) { state.redo() }
  if ui.is_pressed(:char('q')) { ui.quit() }

  keys.line([
    ("Enter", "edit"),
    ("s", "station"),
    ("j", "job"),
    ("l", "limit"),
    ("h", "halving"),
    ("p", "plan"),
    ("u", "undo"),
    ("?", "help"),
  ])
  keys.line([
    ("b", "best"),
    ("m", "quiet"),
    ("w", "swap"),
    ("c", "changes"),
    ("Tab", "before/after"),
    ("e", "export"),
    ("q", "quit"),
  ])
}

fn ask(edit state: App, question: Question) {
  ui.with_size(height: :fixed(1), children: (columns, _) => ui.row(gap: 1, () => {
    wording = "{question.wording(state.study)}:"
    width: ui.Length = :at_most(columns * max_question_percent / 100)
    ui.label(wording, style: Style { bold: true }, width: width)
    placeholder = question.default_answer(state.study)
    if ui.text_input("answer", edit state.typed, placeholder) { state.submit() }
  }))

  if ui.is_pressed(:escape) { state.cancel() }
  keys.line([("Enter", "accept"), ("Esc", "cancel")])
}

fn choose_swap(edit state: App, job: Size, station: Size) {
  task = "{state.study.sheet.jobs[job].name}'s {state.study.sheet.stations[station].name}"
  ui.label("Move to the task to swap for {task}.", style: Style { bold: true })
  movement_keys(edit state)
  if ui.is_pressed(:enter) or ui.is_pressed(:char('w')) { state.finish_swap() }
  if ui.is_pressed(:char('v')) { state.switch_units() }
  if ui.is_pressed(:escape) { state.cancel() }
  keys.line([("Enter", "choose"), ("Esc", "cancel")])
}

const key_guide: [(Str, Str)] = [
  ("Arrows", "Move. So do Home, End, Page Up and Page Down."),
  ("Enter", "Edit this cell. Typing a digit replaces it."),
  ("=", "Make this job's minutes add up, by changing this cell."),
  ("Del", "Empty a number, or remove the job or station named here."),
  ("s  j", "Add a station, or a job."),
  ("l  h", "Set the 8-hour limit, or the increase in dB that halves the time."),
  ("x", "Set the most dB that this station can lose, or blank if unknown."),
  ("k", "Mark or unmark this station as kept, so that no swap touches it."),
  ("b", "List the best changes for this job, and try one."),
  ("d", "Set how many dB those suggestions quiet a station by."),
  ("m", "Try quieting the machine in this column."),
  ("w", "Try swapping this task for another job's."),
  ("p", "Plan the quieting for the whole factory, and try it."),
  ("c", "List the changes being tried, and drop any."),
  ("Tab", "Switch between the sheet as measured and with changes."),
  ("v", "Switch between doses in percent and daily levels in dB(A)."),
  ("e", "Export the before and after comparison as CSV."),
  ("u  r  q", "Undo, redo, or quit. Edits are saved as you make them."),
]

fn help(edit state: App) {
  ui.dialog("help", "Keys", width: :fill, gap: 1, children: () => {
    ui.column(
      children: () => for (key, action) in key_guide {
        ui.row(children: () => {
          ui.label(key, style: keys.style, width: :fixed(8))
          ui.label(action)
        })
      }
    )

    ui.text("A dose or a level marked ≥ leaves out a task that hasn't been measured.")
    if ui.is_pressed(:escape) or ui.is_pressed(:char('?')) or ui.is_pressed(:char('q')) {
      state.cancel()
    }

    keys.line([("Esc", "close")])
  })
}

fn movement_keys(edit state: App) {
  if ui.is_pressed(:up) { state.move(-1, 0) }
  if ui.is_pressed(:down) { state.move(1, 0) }
  if ui.is_pressed(:left) { state.move(0, -1) }
  if ui.is_pressed(:right) { state.move(0, 1) }
  if ui.is_pressed(:page_up) { state.move(-keys.page_rows, 0) }
  if ui.is_pressed(:page_down) { state.move(keys.page_rows, 0) }
  if ui.is_pressed(:home) { state.move(0, -state.cursor.column) }
  if ui.is_pressed(:end) { state.move(0, state.study.sheet.stations.size + 1) }
}
