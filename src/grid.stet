// Draws the jobs against the stations. The names and the results stay put while the rest scrolls.
part grid_columns

import unicode
import extra/tui { Frame, Run, Style }
import ./app { App }
import ./cursor { Cell }
import ./dose { Verdict }
import ./labels { Labels }
import ./sheet { Job, Sheet, Station }
import ./summary { Summary }

// These come above the first job.
const title_row = 0
const subtitle_row = 1
const rule_row = 2
const heading_rows = 3

// The line between the stations and the results, and the gap before it.
const divider_width = gap + 1

const bold = Style { bold: true }
const dim = Style { dim: true }

pub table verdict_style(verdict: Verdict) -> Style {
  :within     => Style { color: :green }
  :over       => Style { color: :red, bold: true }
  :unmeasured => Style { color: :yellow }
  :unbalanced => Style { color: :magenta }
}

// Color says "within" too, and beside some doses it's all that does.
claim every verdict: Verdict {
  (verdict_style(verdict).color == :green) == (verdict is :within)
}

// The jobs or the stations that are in view, out of `total`.
data Span { first: Size, end: Size, total: Size }

// All that's drawn. The columns are in their order, and the divider comes before `results`.
data Layout {
  jobs_in_view: Span,
  stations_in_view: Span,
  names: Column,
  shifts: Column,
  stations: List<Column>,
  results: List<Column>,
  largest: Column,
}

pub fn draw(edit frame: Frame, state: App, shown: Sheet) {
  var layout = lay_out(state, shown, frame.columns, frame.rows)
    else return put_note(edit frame, title_row, "The window is too small.")
  if state.cursor.cell() is some(cell) { layout.highlight(cell) }
  layout.paint(edit frame)
}

// The most room for a job's name, and the most that's set aside for the largest contributor's. In
// an ordinary window it holds a name such as "Press operator", and a wide one can spare a sixth.
fn job_name_room(window_width: Int) -> Size { max(14, window_width / 6) }

// A station's name gets about half of that, since wide headings leave fewer stations in view. It's
// still enough for a telling word and a little more, as in "Pun…north".
fn station_name_room(window_width: Int) -> Size { max(9, window_width / 12) }

// Shares out the window. The stations get what the other columns don't need, and the largest
// contributor then gets what's left. Part of a number would mislead, so this returns none if any
// other column would be cut.
fn lay_out(state: App, shown: Sheet, width: Int, height: Int) -> Layout? {
  if height <= heading_rows { return none }
  jobs = span_around(state.cursor.job() else 0, shown.jobs.map(_ => 1), height - heading_rows)
  rows = Rows(shown, jobs)
  names = name_column(rows, job_name_room(width))
  shifts = shift_column(rows)
  results = result_columns(state, rows)
  room = width - names.outer_width() - shifts.outer_width() - divider_width - total_width(results)

  widths = shown.stations.map(station => station_width(station, station_name_room(width)))
  in_view = span_around(
    state.cursor.station() else 0,
    widths.map(inner => gap + inner),
    room - gap - rows.largest_width(job_name_room(width)),
  )
  labels = Labels(shown.stations.map(station => station.name))
  stations = in_view.positions().map(at => station_column(state, rows, at, labels, widths[at]))

  left_over = room - total_width(stations)
  if left_over < 0 { return none }
  largest = largest_column(rows, labels, max(left_over - gap, 0))
  Layout {
    jobs_in_view: jobs,
    stations_in_view: in_view,
    names,
    shifts,
    stations,
    results,
    largest,
  }
}

// Returns the items around `at` that fit in `room`. It always includes `at`.
fn span_around(at: Size, sizes: [Int], room: Int) -> Span {
  if sizes.is_empty() { return Span { first: 0, end: 0, total: 0 } }

  var first = at, end = at + 1, left = room - sizes[at]
  loop {
    fits_after = end < sizes.size and sizes[end] <= left
    fits_before = first > 0 and sizes[first - 1] <= left
    if fits_before and (not fits_after or at - first < end - at) {
      first -= 1
      left -= sizes[first]
    } else if fits_after {
      left -= sizes[end]
      end += 1
    } else {
      return Span { first, end, total: sizes.size }
    }
  }
}

fn Span.positions(self) -> List<Size> { List.filled_by(@end - @first, at => Size(@first + at)) }

// Returns nothing if they're all in view.
fn Span.note(self, noun: Str) -> Text {
  if @end - @first == @total { "" } else { " {noun} {@first + 1}–{@end} of {@total} " }
}

// The cell has to be in view, as the cursor's always is.
fn Layout.highlight(edit self, cell: Cell) {
  (first_job, first_station) = (@jobs_in_view.first, @stations_in_view.first)
  edit run = match cell {
    :station_name(station) => @stations[station - first_station].title
    :level(station) => @stations[station - first_station].subtitle
    :job_name(job) => @names.cells[job - first_job]
    :shift(job) => @shifts.cells[job - first_job]
    :minutes(job, station) => @stations[station - first_station].cells[job - first_job]
  }

  run.style.reverse = true
}

fn Layout.paint(self, edit frame: Frame) {
  frame.put(0, rule_row, "─".repeat(frame.columns), dim)
  var x = 0
  @names.paint(edit frame, edit x)
  @shifts.paint(edit frame, edit x)
  for column in @stations { column.paint(edit frame, edit x) }

  for row in 0..heading_rows + @names.cells.size {
    frame.put(x + gap, row, if row == rule_row { "┼" } else { "│" }, dim)
  }

  x += divider_width
  for column in @results { column.paint(edit frame, edit x) }
  @largest.paint(edit frame, edit x)
  put_note(edit frame, rule_row, @jobs_in_view.note("jobs") + @stations_in_view.note("stations"))
}

// Draws the column after a gap, and moves `x` past it.
fn Column.paint(self, edit frame: Frame, edit x: Int) {
  frame.put(x + gap, title_row, @padded(@title.text), @title.style)
  frame.put(x + gap, subtitle_row, @padded(@subtitle.text), @subtitle.style)
  for row, cell in @cells {
    frame.put(x + gap, heading_rows + row, @padded(cell.text), cell.style)
  }

  x += @outer_width()
}

fn Column.padded(self, text: Str) -> Text {
  if @is_number { unicode.pad_start(text, @width) } else { unicode.pad_end(text, @width) }
}

fn put_note(edit frame: Frame, row: Int, note: Str) {
  frame.put(1, row, tui.truncate(note, max(frame.columns - 1, 0)), bold)
}
