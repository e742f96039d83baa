// What each of the grid's columns holds, and how wide that makes it.
part of grid

// The space before each column.
const gap = 1

// Room for 160.0, so that a station's column keeps its width whatever is typed in it. Minutes have
// four digits at most.
const level_width = 5

const changed = Style { color: :cyan, bold: true, underline: true }
const no_subtitle = Run { text: "" }
const level_unit = Run { text: "dB(A)", style: dim }
const largest_title = "Largest"

// `cells` has one for each job that's in view.
data Column { title: Run, subtitle: Run, cells: List<Run>, width: Int, is_number: Bool }

fn Column.new(
  title: Str,
  take subtitle: Run,
  take cells: List<Run>,
  is_number: Bool,
  least_width: Size = 0,
) -> Column {
  var width = max(least_width, max(tui.display_width(title), tui.display_width(subtitle.text)))
  for cell in cells { width = max(width, tui.display_width(cell.text)) }
  Column { title: Run { text: title, style: bold }, subtitle, cells, width, is_number }
}

fn Column.outer_width(self) -> Int { gap + @width }

fn total_width(columns: [Column]) -> Int { columns.sum(column => column.outer_width()) }

// How wide a column of these names is, however they come to be shortened.
fn room_for(names: [Str], most: Size) -> Size {
  names.map(name => tui.display_width(tui.truncate(name, most))).max() else 0
}

// The jobs that are in view on one sheet, and how each comes out.
data Rows { sheet: read Sheet, span: Span, summaries: List<Summary> }

fn Rows.new(grid: Sheet, span: Span) -> Rows {
  summaries = grid.jobs[span.first..span.end].map(job => summary.of(grid, job))
  Rows { sheet: grid, span, summaries }
}

fn Rows.jobs(self) -> [Job] { @sheet.jobs[@span.first..@span.end] }

fn name_column(rows: Rows, name_room: Size) -> Column {
  labels = Labels(rows.sheet.jobs.map(job => job.name))
  names = rows.jobs().map(job => job.name[..])
  width = room_for(names, name_room)
  cells = names.map(name => Run { text: labels.fit(name, width) })
  Column("Job", no_subtitle, cells, is_number: false, least_width: width)
}

fn shift_column(rows: Rows) -> Column {
  cells = rows.jobs().map(job => Run { text: "{job.shift}" })
  Column("Shift", level_unit, cells, is_number: true)
}

// This is known without the cells, so a station's column is only made once it's in view.
fn station_width(station: Station, name_room: Size) -> Size {
  max(level_width, room_for([station.name], name_room))
}

fn station_column(state: App, rows: Rows, station: Size, labels: Labels, width: Size) -> Column {
  measured = state.study.sheet
  shown = rows.sheet
  level = match shown.stations[station].level {
    some(decibels) => Run {
      text: "{decibels}",
      style: if decibels == measured.stations[station].level { Style {} } else { changed },
    }
    none => Run { text: "?", style: verdict_style(:unmeasured) }
  }

  cells = rows.span.positions().map(job => {
    minutes = shown.jobs[job].minutes[station]
    is_changed = minutes != measured.jobs[job].minutes[station]
    if is_changed or state.mode == :swapping(job, station) {
      return Run { text: "{minutes}", style: changed }
    }

    if minutes == 0 { Run { text: "·", style: dim } } else { Run { text: "{minutes}" } }
  })

  title = labels.fit(shown.stations[station].name, width)
  Column(title, level, cells, is_number: true, least_width: width)
}

fn result_columns(state: App, rows: Rows) -> List<Column> {
  doses: List<Column> = if state.is_showing_changes() {
    before = Rows(state.study.sheet, rows.span)
    [dose_column(state, "Before", before), dose_column(state, "After", rows)]
  } else {
    [dose_column(state, "Dose", rows)]
  }

  statuses = rows.summaries.map(result => in_color(result.status, result))
  doses + [Column("Limit", no_subtitle, statuses, is_number: false)]
}

fn dose_column(state: App, title: Str, rows: Rows) -> Column {
  if state.shows_levels {
    Column(title, level_unit, rows.daily_levels(), is_number: true)
  } else {
    Column(title, no_subtitle, rows.percentages(), is_number: true)
  }
}

fn Rows.percentages(self) -> List<Run> { @summaries.map(result => in_color(result.dose, result)) }

fn Rows.daily_levels(self) -> List<Run> {
  List.filled_by(@summaries.size, row => {
    in_color(summary.level(@sheet, @jobs()[row]), @summaries[row])
  })
}

fn in_color(take text: Text, result: Summary) -> Run {
  Run { text, style: verdict_style(result.verdict) }
}

fn Rows.largest_width(self, name_room: Size) -> Size {
  room_for([largest_title] + @summaries.map(result => result.largest[..]), name_room)
}

fn largest_column(rows: Rows, labels: Labels, width: Size) -> Column {
  names = rows.summaries.map(result => Run { text: labels.fit(result.largest, width) })
  Column(tui.truncate(largest_title, width), no_subtitle, names, is_number: false)
}
