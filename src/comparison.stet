// The before and after comparison, as CSV for a spreadsheet.
import csv
import time
import unicode
import ./readiness
import ./sheet { Sheet }
import ./study { Study }
import ./summary { Summary }

pub fn to_csv(study: Study) -> Text {
  claim succeeds == readiness.is_whole(study)

  readiness.check(study)
  (before, after) = (study.sheet, study.outcome().sheet)
  tables = [
    write_table(dose_rows(before, after), name_columns: [0, 4, 7]),
    write_table(criteria_rows(before), name_columns: []),
    write_table(change_rows(study), name_columns: []),
    write_table(level_rows(before, after), name_columns: [0]),
    write_table(minute_rows(before, after), name_columns: [0, 1]),
  ]

  // Excel needs the byte-order mark to read UTF-8.
  "\u{feff}{tables.join("\r\n")}"
}

// A name such as 3-1 or 007 gets a mark, or a spreadsheet would turn it into a date or a number.
fn write_table(rows: [List<Text>], name_columns: [Int]) -> Text {
  var writer = csv.Writer.for_people(',')
  for row in rows {
    var formats = List.filled(row.size, csv.ColumnFormat.general)
    for column in name_columns { formats[column] = name_format(row[column]) }
    writer.write_row_with_nulls(row, nulls: [], kinds: formats)
  }

  writer.take_text()
}

// The writer doesn't know SEP1 or 6 AM for what they are, but it marks any code that has a digit.
// Leaving the mark to it means that a name such as -1 May doesn't get two.
fn name_format(name: Str) -> csv.ColumnFormat {
  parts = unicode.split_where(name, char => not unicode.is_letter(char))
  runs = parts.filter(part => not part.is_empty())
  if not runs.is_empty() and runs.all(run => is_date_word(run)) { :codes } else { :words }
}

fn is_date_word(word: Str) -> Bool {
  ["AM", "PM", "Sept"].any(known => word.equals_no_case_ascii(known))
    or time.month_names.any(
      month => word.equals_no_case_ascii(month) or word.equals_no_case_ascii(month[..3])
    )
}

fn dose_rows(before: Sheet, after: Sheet) -> List<List<Text>> {
  claim result.size == before.jobs.size + 1
  claim every at, job in before.jobs {
    result[at + 1].size == 10
      and result[at + 1][0] == job.name
      and shows(result[at + 1][2..5], summary.of(before, job))
      and shows(result[at + 1][5..8], summary.of(after, after.jobs[at]))
      and result[at + 1][8] == summary.level(before, job)
      and result[at + 1][9] == summary.level(after, after.jobs[at])
  }

  titles: List<Text> = ["Job", "Shift (min)"]
  level_titles: List<Text> = ["Daily level before (dB(A))", "Daily level after (dB(A))"]
  var rows: List<List<Text>> = [
    titles + result_titles("before") + result_titles("after") + level_titles,
  ]
  for at, job in before.jobs {
    names: List<Text> = [job.name, "{job.shift}"]
    levels: List<Text> = [summary.level(before, job), summary.level(after, after.jobs[at])]
    rows.push(
      names
        + result_cells(summary.of(before, job))
        + result_cells(summary.of(after, after.jobs[at]))
        + levels
    )
  }

  rows
}

spec fn shows(cells: [Text], shown: Summary) -> Bool {
  cells.size == 3
    and cells[0] == shown.dose
    and cells[1] == shown.status
    and cells[2] == shown.largest
}

fn result_titles(when: Str) -> List<Text> { ["Dose {when}", "Limit {when}", "Largest {when}"] }

fn result_cells(result: Summary) -> List<Text> { [result.dose, result.status, result.largest] }

fn criteria_rows(grid: Sheet) -> List<List<Text>> {
  [
    ["Daily limit (dB(A) for 8 h)", "{grid.criteria.limit}"],
    ["Increase that halves the time (dB)", "{grid.criteria.exchange_rate}"],
  ]
}

fn change_rows(study: Study) -> List<List<Text>> {
  var rows: List<List<Text>> = [["Changes tried"]]
  for tried in study.changes { rows.push([tried.describe(study.sheet)]) }
  if study.changes.is_empty() { rows.push(["None"]) }
  rows
}

fn level_rows(before: Sheet, after: Sheet) -> List<List<Text>> {
  var rows: List<List<Text>> = [["Station", "dB(A) before", "dB(A) after"]]
  for at, station in before.stations {
    rows.push([station.name, station.level_text(), after.stations[at].level_text()])
  }

  rows
}

fn minute_rows(before: Sheet, after: Sheet) -> List<List<Text>> {
  var rows: List<List<Text>> = [["Job", "Station", "Minutes before", "Minutes after"]]
  for row, job in before.jobs {
    for column, station in before.stations {
      (was, is_now) = (job.minutes[column], after.jobs[row].minutes[column])
      if was > 0 or is_now > 0 { rows.push([job.name, station.name, "{was}", "{is_now}"]) }
    }
  }

  rows
}
