// The before and after comparison, as CSV for a spreadsheet.
import ./readiness
import ./sheet { Sheet }
import ./spreadsheet { Cell, Row }
import ./study { Study }
import ./summary { Summary }

pub fn to_csv(study: Study) -> Text {
  claim succeeds == readiness.is_whole(study)

  readiness.check(study)
  (before, after) = (study.sheet, study.outcome().sheet)
  spreadsheet.to_csv([
    dose_rows(before, after),
    criteria_rows(before),
    change_rows(study),
    level_rows(before, after),
    minute_rows(before, after),
  ])
}

fn plain_row(texts: [Str]) -> Row { texts.map(text => Cell.plain(text)) }

fn dose_rows(before: Sheet, after: Sheet) -> List<Row> {
  claim result.size == before.jobs.size + 1
  claim every at, job in before.jobs {
    result[at + 1].size == 10
      and result[at + 1][0] == :name(job.name)
      and shows(result[at + 1][2..5], summary.of(before, job))
      and shows(result[at + 1][5..8], summary.of(after, after.jobs[at]))
      and result[at + 1][8] == :plain(summary.level(before, job))
      and result[at + 1][9] == :plain(summary.level(after, after.jobs[at]))
  }

  var rows: List<Row> = [
    plain_row(["Job", "Shift (min)"])
      + result_titles("before")
      + result_titles("after")
      + plain_row(["Daily level before (dB(A))", "Daily level after (dB(A))"]),
  ]
  for at, job in before.jobs {
    start: Row = [:name(job.name), :plain("{job.shift}")]
    levels: Row = [:plain(summary.level(before, job)), :plain(summary.level(after, after.jobs[at]))]
    rows.push(
      start
        + result_cells(summary.of(before, job))
        + result_cells(summary.of(after, after.jobs[at]))
        + levels
    )
  }

  rows
}

spec fn shows(cells: [Cell], shown: Summary) -> Bool {
  cells.size == 3
    and cells[0] == :plain(shown.dose)
    and cells[1] == :plain(shown.status)
    and cells[2] == :name(shown.largest)
}

fn result_titles(when: Str) -> Row { plain_row(["Dose {when}", "Limit {when}", "Largest {when}"]) }

fn result_cells(result: Summary) -> Row {
  [:plain(result.dose), :plain(result.status), :name(result.largest)]
}

fn criteria_rows(grid: Sheet) -> List<Row> {
  [
    plain_row(["Daily limit (dB(A) for 8 h)", "{grid.criteria.limit}"]),
    plain_row(["Increase that halves the time (dB)", "{grid.criteria.exchange_rate}"]),
  ]
}

fn change_rows(study: Study) -> List<Row> {
  var rows: List<Row> = [plain_row(["Changes tried"])]
  for tried in study.changes { rows.push(plain_row([tried.describe(study.sheet)])) }
  if study.changes.is_empty() { rows.push(plain_row(["None"])) }
  rows
}

fn level_rows(before: Sheet, after: Sheet) -> List<Row> {
  var rows: List<Row> = [plain_row(["Station", "dB(A) before", "dB(A) after"])]
  for at, station in before.stations {
    (was, is_now) = (station.level_text(), after.stations[at].level_text())
    rows.push([:name(station.name), :plain(was), :plain(is_now)])
  }

  rows
}

fn minute_rows(before: Sheet, after: Sheet) -> List<Row> {
  var rows: List<Row> = [plain_row(["Job", "Station", "Minutes before", "Minutes after"])]
  for row, job in before.jobs {
    for column, station in before.stations {
      (was, is_now) = (job.minutes[column], after.jobs[row].minutes[column])
      if was > 0 or is_now > 0 {
        rows.push([:name(job.name), :name(station.name), :plain("{was}"), :plain("{is_now}")])
      }
    }
  }

  rows
}
