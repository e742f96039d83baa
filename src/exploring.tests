// Presses keys at random, and checks the rules against what's on the screen.
import csv
import extra/tui { Frame, Run }
import ./advice
import ./app { App }
import ./comparison
import ./driver { Driver, clear, delete, down, end, escape, home, left, line_of, right, up }
import ./samples { improved_factory }
import ./sheet { Job, Sheet }
import ./study { Study }

const moves: [Str] = [up, down, down, left, right, right, home, end, "\t", "\r", escape, delete]

const commands: [Str] = [
  "=",
  "u",
  "r",
  "b",
  "b\r",
  "c",
  "m\r",
  "m90\r",
  "w",
  "w" + down + right + "\r\r",
  "e\r",
  "?",
  "l80\r",
  "h5\r",
  "d2\r",
  "x" + clear + "7\r",
  "x" + clear + "\r",
  "x\r",
  "k",
  "v",
  "v",
  "p\r",
  "sLathe\r",
  "jWelder\r",
  "0\r",
  "60\r",
  "100\r",
  "480\r",
]

// The handbook's formula for the measured tasks, which shares nothing with the program's.
fn percent_of_dose(grid: Sheet, job: Job) -> F64 {
  var share = 0.0
  for at, minutes in job.minutes {
    level = grid.stations[at].level else continue
    doublings = F64((level - grid.criteria.limit).units) / F64(grid.criteria.exchange_rate.units)
    share += F64(minutes) * F64(2).pow(doublings)
  }

  share * 100.0 / 480.0
}

fn has_unmeasured_task(grid: Sheet, job: Job) -> Bool {
  for at, minutes in job.minutes {
    if minutes > 0 and grid.stations[at].level is none { return true }
  }

  false
}

fn may_be_called_within(grid: Sheet, job: Job) -> Bool {
  job.minutes.sum() == job.shift
    and not has_unmeasured_task(grid, job)
    and percent_of_dose(grid, job) <= 100.0
}

// Checks a dose's number, its ≥ and its color.
fn check_dose(drawn: Run, grid: Sheet, job: Job) {
  number = drawn.text.trim_prefix("≥").trim_suffix("%").to_float() else panic("{drawn.text}")
  exact = percent_of_dose(grid, job)
  expect exact * (1.0 - 1e-12) <= number <= exact * (1.0 + 1e-12) + 0.1 + 1e-9
  expect drawn.text.starts_with("≥") == has_unmeasured_task(grid, job)
  expect (drawn.style.color == :green) == may_be_called_within(grid, job)
}

// Checks a daily level's number, its ≥ and its color.
fn check_level(drawn: Run, grid: Sheet, job: Job) {
  number = drawn.text.trim_prefix("≥").to_float() else panic("{drawn.text}")
  (limit, halving) = (grid.criteria.limit.units, grid.criteria.exchange_rate.units)
  exact = (F64(limit) + F64(halving) * (percent_of_dose(grid, job) / 100.0).log2()) / 10.0
  expect exact - 1e-9 <= number <= exact + 0.1 + 1e-9
  expect drawn.text.starts_with("≥") == has_unmeasured_task(grid, job)
  expect (drawn.style.color == :green) == may_be_called_within(grid, job)
}

fn words_in(row: [Run]) -> List<Run> {
  row.flat_map(run => run.text.words().map(word => Run { text: word, style: run.style }))
}

fn doses_in(row: [Run]) -> List<Run> { words_in(row).filter(word => word.text.ends_with("%")) }

// A job's row has no other numbers with a decimal point.
fn levels_in(row: [Run]) -> List<Run> {
  words_in(row).filter(word => word.text.has('.') and not word.text.ends_with("%"))
}

fn check_rows(frame: Frame, state: App) {
  shown = state.shown_sheet()
  sheets: List<Sheet> = if state.is_showing_changes() {
    [state.study.sheet, shown]
  } else {
    [shown]
  }

  (screen, rows) = (frame.text(), frame.runs())
  expect screen.lines()[2].ends_with("dB(A)") == state.shows_levels
  for at, job in shown.jobs {
    expect screen.lines()[4 + at].contains("within") == may_be_called_within(shown, job)

    adds_up = job.minutes.sum() == job.shift
    doses = doses_in(rows[4 + at])
    expect doses.size == if adds_up and not state.shows_levels { sheets.size } else { 0 }
    for column, drawn in doses { check_dose(drawn, sheets[column], sheets[column].jobs[at]) }

    levels = levels_in(rows[4 + at])
    heard = sheets.filter(grid => percent_of_dose(grid, grid.jobs[at]) > 0.0)
    expect levels.size == if adds_up and state.shows_levels { heard.size } else { 0 }
    for column, drawn in levels { check_level(drawn, heard[column], heard[column].jobs[at]) }
  }
}

fn check_exported_levels(frame: Frame, state: App) {
  exported = comparison.to_csv(state.study) catch _ { return }  // It may not be ready.
  (cells, rows) = (csv.rows(exported, ','), frame.runs())
  columns = if state.is_showing_changes() { 2 } else { 1 }
  for at in 0..state.study.sheet.jobs.size {
    expect levels_in(rows[4 + at]).map(drawn => drawn.text)
      == cells[at + 1][8..8 + columns].filter(cell => not cell.is_empty())
  }
}

// Makes each change that the panel or the list suggests, to see that it gives the dose beside it.
fn check_suggestions(frame: Frame, state: App) {
  job = state.cursor.job() else return
  shown = state.shown_sheet()
  suggestions = advice.for_job(shown, job, state.study.cut)
  (screen, rows) = (frame.text(), frame.runs())
  for at, line in screen.lines() {
    if not (line.contains("│") and line.contains(" to ") and line.contains("%")) { continue }

    found = suggestions.first_where(it => line.contains("{it.change.describe(shown)} "))
      else panic("this isn't one of the job's suggestions: {line}")
    var after = copy shown
    found.change.apply(edit after)
    check_dose(doses_in(rows[at])[0], after, after.jobs[job])
  }
}

test "whatever is pressed, the screen is true, and the work can be reloaded or undone" (
  choices: [u8; 24],
) {
  set_time_limit(120s)
  all_keys = moves + commands
  var user = Driver(improved_factory(), (160, 50))
  for choice in choices {
    _ = user.press(all_keys[choice % all_keys.size])
    frame = user.frame()
    check_rows(frame, user.state)
    check_suggestions(frame, user.state)
    if user.state.shows_levels { check_exported_levels(frame, user.state) }
  }

  expect Study.from_json(user.state.study.to_json()) == user.state.study

  for _ in 0..2 * choices.size { user.state.undo() }
  expect user.state.study == improved_factory()
}
