// Shows what would reduce the selected job's dose most.
import extra/term_ui as ui
import extra/tui { Run, Style }
import ./advice { Suggestion }
import ./app { App }
import ./dose { Dose }
import ./grid
import ./keys
import ./sheet { Job, Sheet }
import ./summary

const panel_rows = 3

// The panel below the grid has the best few suggestions, after anything that's missing from the
// row.
pub fn panel(state: App, shown: Sheet) {
  job = state.cursor.job() else return boxed("What would reduce a dose most", () => {
    ui.label("Move to a job's row to see.", style: Style { dim: true })
  })

  row = shown.jobs[job]
  boxed(title(row), () => {
    known = dose.of(shown, row) else return ui.text(
      "The minutes come to {row.minutes.sum()}, and the shift is {row.shift}. "
        + "There's no dose until they match. Press = on a cell to make them.",
      style: grid.verdict_style(:unbalanced),
    )

    var rows = panel_rows
    if known.has_unmeasured_task {
      names = unmeasured_tasks(shown, row).join(", ")
      ui.label(
        "The full dose isn't known. Measure {names}.",
        style: grid.verdict_style(:unmeasured),
      )
      rows -= 1
    }

    for found in advice.for_job(shown, job, state.study.cut).first_items(rows) {
      suggestion_row(shown, known, found, wraps: false)
    }
  })
}

fn boxed(heading: Str, children: fn()) {
  ui.panel(heading, height: :fixed(panel_rows + 2), padding: (1, 0), children: children)
}

fn title(job: Job) -> Text { "What would reduce {job.name}'s dose most" }

fn unmeasured_tasks(shown: Sheet, job: Job) -> List<Text> {
  var names = List<Text>()
  for at, station in shown.stations {
    if station.level is none and job.minutes[at] > 0 { names.push(station.name) }
  }

  names
}

fn suggestion_row(shown: Sheet, before: Dose, found: Suggestion, wraps: Bool) {
  after = Dose { ..before, exposure: before.exposure - found.saving }
  promise = "to {summary.percent(after.exposure, after.has_unmeasured_task)}"
  ui.with_size(height: :fit, children: (columns, _) => ui.row(gap: 1, () => {
    ui.styled_text([Run { text: found.change.describe(shown) }], wraps, width: :fill)

    // Part of a number would mislead. The gap and the description take two columns at least.
    if tui.display_width(promise) + 2 <= columns {
      ui.label(promise, style: grid.verdict_style(dose.verdict(after)))
    }
  }))
}

// Lists all of a job's suggestions, for the user to try one.
pub fn dialog(edit state: App, shown: Sheet, job: Size, suggestions: [Suggestion]) {
  known = dose.of(shown, shown.jobs[job]) else panic("a job that has suggestions has a dose")
  ui.dialog("suggestions", title(shown.jobs[job]), width: :fill, gap: 1, children: () => {
    height: ui.Length = :fixed(keys.page_rows)
    state.selected = ui.list("list", suggestions.size, state.selected, height: height, item: at => {
      suggestion_row(shown, known, suggestions[at], wraps: true)
    })

    if ui.is_pressed(:enter) { state.try_suggestion(suggestions[state.selected]) }
    if ui.is_pressed(:escape) { state.cancel() }
    keys.line([("Enter", "try it"), ("Esc", "close")])
  })
}
