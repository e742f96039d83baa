import unicode
import extra/tui
import ./change { Quieting }
import ./comparison
import ./driver { Driver, down, home, page_up, right }
import ./samples { sheet_of }
import ./sheet { Name, Sheet }
import ./study { Study }

// Returns the names that are drawn beside the first `count` jobs, whose shifts are 480 minutes.
fn job_names(screen: Str, count: Size) -> List<Text> {
  screen.lines()[4..4 + count].map(line => "{line.cut_text(" 480 ").0.trim()}")
}

// Returns what's drawn after the divider for the first `count` jobs.
fn results(screen: Str, count: Size) -> List<Text> {
  screen.lines()[4..4 + count].map(line => (line.cut_text("│").1 else "").words().list().join(" "))
}

// Returns the heading of each station, as it's drawn when the cursor is moved onto it.
fn headings(edit user: Driver) -> List<Text> {
  _ = user.press(page_up + home)
  count = user.state.study.sheet.stations.size
  List.filled_by(count, _ => {
    heading = user.highlighted()
    _ = user.press(right)
    heading
  })
}

fn are_distinct(texts: [Text]) -> Bool { Set.of(texts).size == texts.size }

test "days can be told from nights, and north from south" {
  var user = Driver(
    Study(
      sheet_of(
        [("Punch press north", 96), ("Punch press south", 91), ("Canteen", 65)],
        [("Press operator days", [400, 35, 45]), ("Press operator nights", [0, 90, 390])],
      )
    )
  )
  screen = user.press("")
  (names, rows) = (job_names(screen, 2), results(screen, 2))
  expect names[0].contains("days") and rows[0].starts_with("1087.6% OVER")
  expect names[1].contains("nights") and rows[1].starts_with("75.8% within")
  expect screen.lines()[1].contains("north") and screen.lines()[1].contains("south")
  expect screen.contains("stations 1–2 of 3")
}

test "numbered machines can be told apart, as measured and with changes" {
  var study = Study(
    sheet_of(
      [("CNC machine 1", 88), ("CNC machine 2", 86), ("CNC machine 12", 91), ("Canteen", 65)],
      [
        ("Machinist cell A early", [435, 0, 0, 45]),
        ("Machinist cell A late", [0, 435, 0, 45]),
        ("Machinist cell B early", [0, 0, 435, 45]),
      ],
    )
  )
  study.try_change(:quiet(Quieting { station: 3, cut: 1 }))
  var user = Driver(study)
  screen = user.press(each("", "\t"))
  for at, dose in ["181.4% ", "114.3% ", "362.6% "] {
    expect results(screen, 3)[at].starts_with(dose) and results(screen, 3)[at].contains("OVER")
  }

  expect are_distinct(job_names(screen, 3))
  expect are_distinct(headings(edit user)) and headings(edit user)[2].ends_with("12")
}

test "names that differ in the middle can be told apart, and are exported whole" {
  fans = ["Extractor fan 1 on the mezzanine", "Extractor fan 2 on the mezzanine"]
  welders = ["Welder in bay 1 on the early shift", "Welder in bay 2 on the early shift"]
  study = Study(
    sheet_of([(fans[0], 88), (fans[1], 82)], [(welders[0], [480, 0]), (welders[1], [0, 480])])
  )
  var user = Driver(study)
  screen = user.press("")
  rows = results(screen, 2)
  largest: List<Text> = [rows[0].trim_prefix("200.0% OVER "), rows[1].trim_prefix("50.0% within ")]
  expect rows == ["200.0% OVER {largest[0]}", "50.0% within {largest[1]}"]
  expect are_distinct(job_names(screen, 2)) and are_distinct(largest)
  expect are_distinct(headings(edit user))
  expect comparison.to_csv(study)
    .contains("{welders[0]},{fans[0]},480,480\r\n{welders[1]},{fans[1]},")
}

// Each name is both a station and a job, which spends its shift there. A shift identifies its row.
fn study_of(names: [Name]) -> Study {
  var built = Sheet.new()
  for name in names { built.add_station(name, 70) }
  for at, name in names {
    built.add_job(name, 301 + at)
    built.set_minutes(at, at, 301 + at)
  }

  var study = Study(built)
  study.try_change(:quiet(Quieting { station: 0, cut: 1 }))
  study
}

// Each text that's been drawn, with the position of the name that it stood for.
data Seen { jobs: Map<Text, Size> = Map(), stations: Map<Text, Size> = Map() }

fn check_name(edit seen: Map<Text, Size>, drawn: Str, names: [Name], at: Size, room: Int) {
  expect seen.get_or_insert(drawn, at) == at
  if drawn == names[at] { return }

  expect tui.display_width(names[at]) > room and drawn.contains("…")
  readings = [unicode.name_key(drawn), unicode.name_key(drawn.replace("…", ""))]
  for other, name in names {
    expect other == at or not readings.has(unicode.name_key(name))
  }
}

// Visits each job and station, as measured and with changes. Only two jobs are in view at a time.
fn check_names(names: [Name], columns: Int) -> Seen {
  var user = Driver(study_of(names), (columns, 14)), seen = Seen {}
  for _ in 0..2 {
    for at, heading in headings(edit user) { check_name(edit seen.stations, heading, names, at, 9) }

    _ = user.press(home + down)
    for at in 0..names.size {
      screen = user.press(down + if at == 0 { "" } else { right })
      row = screen.lines().first_where(line => line.contains(" {301 + at} ")) else panic("{screen}")
      check_name(edit seen.jobs, row.cut_text(" {301 + at} ").0.trim(), names, at, 14)
      check_name(edit seen.stations, (row.cut_text("within ").1 else ""), names, at, 14)
    }

    _ = user.press("\t")
  }

  seen
}

fn add_if_free(edit names: List<Name>, text: Str) {
  name = Name.of(text.trim()) else return
  if names.all(other => unicode.name_key(other) != unicode.name_key(name)) { names.push(name) }
}

const name_parts: [Str] = [
  "",
  " 1",
  " 2",
  " 12",
  " Press operator",
  " north",
  " NORTH side",
  "aaaaaaaaaaaaaaaa",
  "a",
  "-",
  "…",
  "[2]",
  "é",
  "冲压机操作员",
]

test "whatever their names, no two jobs or stations are drawn alike, or as another's name" (
  stem: [u8; 4],
  variations: [(u8, u8); 5],
  extra_columns: u8,
) {
  set_time_limit(120s)

  // Each name differs from the one before in one part, so they're hard to tell apart.
  var names: List<Name> = ["Canteen"], parts = stem.map(part => name_parts[part % name_parts.size])
  for (place, part) in variations {
    parts[place % parts.size] = name_parts[part % name_parts.size]
    add_if_free(edit names, parts.join(""))
  }

  columns = 80 + Int(extra_columns) % 64
  seen = check_names(names, columns)

  // A shortened name might itself be typed in as a name.
  for drawn in [seen.jobs.keys().last(), seen.stations.keys().last()] {
    add_if_free(edit names, drawn else panic("there's a name"))
  }

  _ = check_names(names, columns)
}
