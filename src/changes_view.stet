// Shows the changes that are being tried.
import extra/term_ui as ui
import extra/tui { Style }
import ./app { App }
import ./keys

const misfit_style = Style { color: :yellow }

pub fn misfit_warning(state: App) {
  count = state.study.outcome().misfits.count(misfit => misfit is not none)
  if count > 0 {
    subject = count.with_noun("change no longer fits, and is", "changes no longer fit, and are")
    ui.label("{subject} left out. Press c to see why.", style: misfit_style)
  }
}

// It stays open when it's empty, or one Delete too many would go to the grid.
pub fn dialog(edit state: App) {
  ui.dialog("changes", "Changes being tried, in order", width: :fill, gap: 1, children: () => {
    if state.study.changes.is_empty() {
      ui.text("There are no changes left.")
      keys.line([("Esc", "close")])
    } else {
      change_list(edit state)
      keys.line([("Del", "drop it"), ("Esc", "close")])
    }

    if ui.is_pressed(:escape) { state.cancel() }
  })
}

fn change_list(edit state: App) {
  misfits = state.study.outcome().misfits
  height: ui.Length = :fixed(keys.page_rows)
  state.selected = ui.list("list", misfits.size, state.selected, height: height, item: at => {
    ui.text("{at + 1}. {state.study.changes[at].describe(state.study.sheet)}")
    if misfits[at] is some(misfit) {
      ui.text("Left out: {misfit.describe(state.study.sheet)}", style: misfit_style)
    }
  })

  if ui.is_pressed(:delete) or ui.is_pressed(:backspace) { state.drop_selected_change() }
}
