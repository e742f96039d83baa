import ./change { Quieting }
import ./comparison
import ./driver { Driver, home, page_up, right }
import ./samples { sheet_of }
import ./study { Study }

// Returns the names that are drawn beside the first `count` jobs, whose shifts are 480 minutes.
fn job_names(screen: Str, count: Size) -> List<Text> {
  screen.lines()[4..4 + count].map(line => "{line.cut_text(" 480 ").0.trim()}")
}

// Returns what's drawn after the divider for the first `count` jobs.
fn results(screen: Str, count: Size) -> List<Text> {
  screen.lines()[4..4 + count].map(line => (line.cut_text("│").1 else "").words().list().join(" "))
}

// Returns the heading of each station, as it's drawn when the cursor is moved onto it.
fn headings(edit user: Driver) -> List<Text> {
  _ = user.press(page_up + home)
  count = user.state.study.sheet.stations.size
  List.filled_by(count, _ => {
    heading = user.highlighted()
    _ = user.press(right)
    heading
  })
}

fn are_distinct(texts: [Text]) -> Bool { Set.of(texts).size == texts.size }

test "days can be told from nights, and north from south" {
  var user = Driver(
    Study(
      sheet_of(
        [("Punch press north", 96), ("Punch press south", 91), ("Canteen", 65)],
        [("Press operator days", [400, 35, 45]), ("Press operator nights", [0, 90, 390])],
      )
    )
  )
  screen = user.press("")
  (names, rows) = (job_names(screen, 2), results(screen, 2))
  expect names[0].contains("days") and rows[0].starts_with("1087.6% OVER")
  expect names[1].contains("nights") and rows[1].starts_with("75.8% within")
  expect screen.lines()[1].contains("north") and screen.lines()[1].contains("south")
}

test "numbered machines can be told apart, as measured and with changes" {
  var study = Study(
    sheet_of(
      [("CNC machine 1", 88), ("CNC machine 2", 86), ("CNC machine 12", 91), ("Canteen", 65)],
      [
        ("Machinist cell A early", [435, 0, 0, 45]),
        ("Machinist cell A late", [0, 435, 0, 45]),
        ("Machinist cell B early", [0, 0, 435, 45]),
      ],
    )
  )
  study.try_change(:quiet(Quieting { station: 3, cut: 1 }))
  var user = Driver(study)
  screen = user.press(each("", "\t"))
  for at, dose in ["181.4% ", "114.3% ", "362.6% "] {
    expect results(screen, 3)[at].starts_with(dose) and results(screen, 3)[at].contains("OVER")
  }

  expect are_distinct(job_names(screen, 3))
  expect are_distinct(headings(edit user)) and headings(edit user)[2].ends_with("12")
}

test "names that differ in the middle can be told apart, and are exported whole" {
  fans = ["Extractor fan 1 on the mezzanine", "Extractor fan 2 on the mezzanine"]
  welders = ["Welder in bay 1 on the early shift", "Welder in bay 2 on the early shift"]
  study = Study(
    sheet_of([(fans[0], 88), (fans[1], 82)], [(welders[0], [480, 0]), (welders[1], [0, 480])])
  )
  var user = Driver(study)
  screen = user.press("")
  rows = results(screen, 2)
  largest: List<Text> = [rows[0].trim_prefix("200.0% OVER "), rows[1].trim_prefix("50.0% within ")]
  expect rows == ["200.0% OVER {largest[0]}", "50.0% within {largest[1]}"]
  expect are_distinct(job_names(screen, 2)) and are_distinct(largest)
  expect are_distinct(headings(edit user))
  expect comparison.to_csv(study)
    .contains("{welders[0]},{fans[0]},480,480\r\n{welders[1]},{fans[1]},")
}
