// Draws the jobs against the stations. The names and the results stay put while the rest scrolls.
import unicode
import extra/tui { Frame, Run, Style }
import ./app { App }
import ./dose { Verdict }
import ./labels { Labels }
import ./sheet { Job, Sheet }
import ./summary { Summary }

// A title, a level and a rule come above the first job.
const heading_rows = 3

const bold = Style { bold: true }
const dim = Style { dim: true }
const changed = Style { color: :cyan, bold: true, underline: true }

// `cells` has the two headings, and then a cell for each job that's in view.
data Column { cells: List<Run>, width: Int, is_number: Bool }

pub table verdict_style(verdict: Verdict) -> Style {
  :within     => Style { color: :green }
  :over       => Style { color: :red, bold: true }
  :unmeasured => Style { color: :yellow }
  :unbalanced => Style { color: :magenta }
}

// Color says "within" too, and beside some doses it's all that does.
claim every verdict: Verdict {
  (verdict_style(verdict).color == :green) == (verdict is :within)
}

pub fn draw(edit frame: Frame, state: App, shown: Sheet) {
  cursor = state.cursor
  (first_job, end_job) =
    window(shown.jobs.map(_ => 1), cursor.job() else 0, frame.rows - heading_rows)
  jobs = List.filled_by(end_job - first_job, row => Size(first_job + row))

  name_width = max(14, frame.columns / 6)
  job_labels = Labels(shown.jobs.map(job => job.name))
  station_labels = Labels(shown.stations.map(station => station.name))
  leading = job_columns(shown.jobs[first_job..end_job], job_labels, name_width)
  summed = summaries(shown, jobs)
  results = result_columns(state, shown, jobs, summed)
  var stations = List.filled_by(shown.stations.size, station => {
    station_column(state, shown, jobs, station, max(9, frame.columns / 12))
  })

  largest_width = room_for([largest_title] + summed.map(result => result.largest[..]), name_width)
  room = frame.columns - total_width(leading + results) - (largest_width + 1) - 2
  (first, end) = window(stations.map(column => column.width + 1), cursor.station() else 0, room)
  for station in first..end {
    edit column = stations[station]
    column.cells[0].text = station_labels.fit(shown.stations[station].name, column.width)
  }

  var columns = leading + stations[first..end]
  if cursor.cell() is not none {
    column = if cursor.station() is some(station) {
      leading.size + station - first
    } else {
      cursor.column
    }

    row = if cursor.job() is none { cursor.row } else { cursor.row - first_job }
    columns[column].cells[row].style.reverse = true
  }

  // Part of a number would mislead, so only the last column, a name, makes do with what's left.
  needed = total_width(columns) + 2 + total_width(results)
  if needed > frame.columns or frame.rows <= heading_rows {
    return put_note(edit frame, 0, "The window is too small.")
  }

  frame.put(0, 2, "─".repeat(frame.columns), dim)
  divider = put_columns(edit frame, 0, columns) + 1
  for row in 0..heading_rows + jobs.size {
    frame.put(divider, row, if row == 2 { "┼" } else { "│" }, dim)
  }

  largest = largest_column(summed, station_labels, max(frame.columns - needed - 1, 0))
  _ = put_columns(edit frame, divider + 1, results + [largest])

  job_range = range_note("jobs", first_job, end_job, shown.jobs.size)
  put_note(edit frame, 2, job_range + range_note("stations", first, end, stations.size))
}

fn put_note(edit frame: Frame, row: Int, note: Str) {
  frame.put(1, row, tui.truncate(note, max(frame.columns - 1, 0)), bold)
}

// Returns the range of items around `at` that fits in `room`. It always includes `at`.
fn window(sizes: [Int], at: Size, room: Int) -> (Size, Size) {
  if sizes.is_empty() { return (0, 0) }

  var first = at, end = at + 1, left = room - sizes[at]
  loop {
    fits_after = end < sizes.size and sizes[end] <= left
    fits_before = first > 0 and sizes[first - 1] <= left
    if fits_before and (not fits_after or at - first < end - at) {
      first -= 1
      left -= sizes[first]
    } else if fits_after {
      left -= sizes[end]
      end += 1
    } else {
      return (first, end)
    }
  }
}

fn range_note(noun: Str, first: Size, end: Size, count: Size) -> Text {
  if end - first == count { "" } else { " {noun} {first + 1}–{end} of {count} " }
}

fn Column.new(
  title: Str,
  subtitle: Run,
  cells: List<Run>,
  is_number: Bool,
  least_width: Size = 0,
) -> Column {
  all = [Run { text: title, style: bold }, subtitle] + cells
  Column {
    cells: all,
    width: max(least_width, all.map(cell => tui.display_width(cell.text)).max() else 0),
    is_number,
  }
}

const no_subtitle = Run { text: "" }
const level_unit = Run { text: "dB(A)", style: dim }
const largest_title = "Largest"

// How wide a column of these names is, however they come to be shortened.
fn room_for(names: [Str], most: Size) -> Size {
  names.map(name => tui.display_width(tui.truncate(name, most))).max() else 0
}

fn job_columns(jobs: [Job], labels: Labels, name_width: Size) -> List<Column> {
  width = room_for(jobs.map(job => job.name[..]), name_width)
  names = jobs.map(job => Run { text: labels.fit(job.name, width) })
  shifts = jobs.map(job => Run { text: "{job.shift}" })
  [
    Column("Job", no_subtitle, names, is_number: false, least_width: width),
    Column("Shift", level_unit, shifts, is_number: true),
  ]
}

// The title is left blank, since shortening a name is only worth doing once it's in view.
fn station_column(
  state: App,
  shown: Sheet,
  jobs: [Size],
  station: Size,
  name_width: Size,
) -> Column {
  measured = state.study.sheet
  level = match shown.stations[station].level {
    some(decibels) => Run {
      text: "{decibels}".pad_start(5),
      style: if decibels == measured.stations[station].level { Style {} } else { changed },
    }
    none => Run { text: "?".pad_start(5), style: verdict_style(:unmeasured) }
  }

  cells = jobs.map(job => {
    minutes = shown.jobs[job].minutes[station]
    is_changed = minutes != measured.jobs[job].minutes[station]
    if is_changed or state.mode == :swapping(job, station) {
      return Run { text: "{minutes}", style: changed }
    }

    if minutes == 0 { Run { text: "·", style: dim } } else { Run { text: "{minutes}" } }
  })

  width = room_for([shown.stations[station].name], name_width)
  Column("", level, cells, is_number: true, least_width: width)
}

fn result_columns(state: App, shown: Sheet, jobs: [Size], results: [Summary]) -> List<Column> {
  measured = state.study.sheet
  doses: List<Column> = if state.is_showing_changes() {
    [
      dose_column("Before", measured, jobs, summaries(measured, jobs), state.shows_levels),
      dose_column("After", shown, jobs, results, state.shows_levels),
    ]
  } else {
    [dose_column("Dose", shown, jobs, results, state.shows_levels)]
  }

  statuses =
    results.map(result => Run { text: result.status, style: verdict_style(result.verdict) })
  doses + [Column("Limit", no_subtitle, statuses, is_number: false)]
}

fn largest_column(results: [Summary], labels: Labels, width: Size) -> Column {
  names = results.map(result => Run { text: labels.fit(result.largest, width) })
  Column(tui.truncate(largest_title, width), no_subtitle, names, is_number: false)
}

fn summaries(grid: Sheet, jobs: [Size]) -> List<Summary> {
  jobs.map(job => summary.of(grid, grid.jobs[job]))
}

fn dose_column(
  title: Str,
  grid: Sheet,
  jobs: [Size],
  results: [Summary],
  as_levels: Bool,
) -> Column {
  cells = List.filled_by(jobs.size, row => Run {
    text: if as_levels { summary.level(grid, grid.jobs[jobs[row]]) } else { results[row].dose },
    style: verdict_style(results[row].verdict),
  })

  Column(title, if as_levels { level_unit } else { no_subtitle }, cells, is_number: true)
}

fn total_width(columns: [Column]) -> Int { columns.sum(column => column.width + 1) }

// Draws each column after a space, and returns where the last one ends.
fn put_columns(edit frame: Frame, start: Int, columns: [Column]) -> Int {
  var x = start
  for column in columns {
    for at, cell in column.cells {
      text = if column.is_number {
        unicode.pad_start(cell.text, column.width)
      } else {
        unicode.pad_end(cell.text, column.width)
      }

      frame.put(x + 1, if at < 2 { at } else { at + 1 }, text, cell.style)
    }

    x += column.width + 1
  }

  x
}
