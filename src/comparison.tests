import csv
import ./change { Quieting }
import ./readiness { NotReady }
import ./samples { factory, improved_factory, sheet_of }
import ./sheet { Name }
import ./sound { Criteria, Level }

test "the comparison has the results, and all that they were worked out from" {
  expected = """
    Job,Shift (min),Dose before,Limit before,Largest before,Dose after,Limit after,Largest after,Daily level before (dB(A)),Daily level after (dB(A))
    Operator,480,214.1%,OVER,Press,57.9%,within,Press,88.3,82.7
    Packer,480,25.0%,within,Packing,68.8%,within,Saw,79.0,83.4
    Fitter,480,≥62.5%,unmeasured,Saw,≥62.5%,unmeasured,Saw,≥83.0,≥83.0

    Daily limit (dB(A) for 8 h),85.0
    Increase that halves the time (dB),3.0

    Changes tried
    Quiet Press by 6.0 dB
    Swap 120 min of Operator's Saw for Packer's Packing

    Station,dB(A) before,dB(A) after
    Press,94.0,88.0
    Saw,88.0,88.0
    Packing,79.0,79.0
    Boiler,unmeasured,unmeasured

    Job,Station,Minutes before,Minutes after
    Operator,Press,90,90
    Operator,Saw,120,0
    Operator,Packing,270,390
    Packer,Saw,0,120
    Packer,Packing,480,360
    Fitter,Saw,120,120
    Fitter,Packing,240,240
    Fitter,Boiler,120,120
    """
  expect to_csv(improved_factory()) == "\u{feff}{expected}\n".replace("\n", "\r\n")
}

test "a sheet with no changes can be exported too" {
  expect to_csv(Study(factory())).contains("Changes tried\r\nNone\r\n")
}

test "a name can't run as a formula or spill into the next cell" {
  var study = Study(factory())
  study.rename_job(0, "=1+1")
  study.rename_station(0, "=A1, left")
  expect csv.rows(to_csv(study), ',')[1][..5] == ["'=1+1", "480", "214.1%", "OVER", "'=A1, left"]
}

test "nothing is exported while a job doesn't add up or a change doesn't fit" {
  var study = improved_factory()
  study.set_level(0, none)
  expect to_csv(study) fails NotReady { reason: "change 1 no longer fits" }

  study.set_shift(2, 481)
  expect to_csv(study) fails NotReady { reason: "Fitter's minutes don't add up to the shift" }
  expect to_csv(Study(Sheet.new())) fails NotReady { reason: "there are no jobs" }
}

test "the comparison has the criteria that she chose, and names a later change that doesn't fit" {
  var study = improved_factory()
  study.set_criteria(Criteria { limit: 89, exchange_rate: 5 })
  exported = to_csv(study)
  expect exported.contains("for 8 h),89.0\r\nIncrease that halves the time (dB),5.0\r\n")
  expect exported.contains("Operator,480,73.4%,within,Press,36.7%,within,Packing")

  study.set_minutes(0, 1, 119)
  study.set_minutes(0, 2, 271)
  expect to_csv(study) fails NotReady { reason: "change 2 no longer fits" }
}

test "a long shift is exported as it is, and gets no larger allowance" {
  var study = Study(factory())
  study.set_shift(1, 720)
  study.set_minutes(1, 2, 720)
  expect to_csv(study).contains("Packer,720,37.5%,within")
}

test "a station called 3-1 isn't turned into a date where it's the largest contributor" {
  var study = Study(factory())
  study.rename_station(0, "3-1")
  expect csv.rows(to_csv(study), ',')[1][4] == "'3-1"
}

test "wherever a name is exported, it's marked if a spreadsheet would change it" {
  odd: Name = each("3-1", "007", "1E3", "1/2", "true")
  var study = improved_factory()
  at = each(0..3)
  if each(false, true) { study.rename_job(at, odd) } else { study.rename_station(at, odd) }

  cells = csv.rows(to_csv(study), ',').flat_map(row => row)
  expect cells.has("'{odd}") and not cells.has(odd)
}

test "names like SEP1 and 6 AM aren't turned into a date or a time" {
  stations: List<(Str, Level?)> = [
    ("SEP1", 94),
    ("DEC2", 80),
    ("3-1", 70),
    ("jan-2", 60),
    ("Line 2", 60),
    ("Marker 1", 60),
    ("May", 60),
  ]
  rows = csv.rows(to_csv(Study(sheet_of(stations, [("6 AM", [120, 300, 60])]))), ',')
  lines = rows.map(row => row.join(",")).filter(line => not line.is_empty())
  expect lines[1] == "'6 AM,480,220.1%,OVER,'SEP1,220.1%,OVER,'SEP1,88.5,88.5"
  expect lines[6..] == [
    "Station,dB(A) before,dB(A) after",
    "'SEP1,94.0,94.0",
    "'DEC2,80.0,80.0",
    "'3-1,70.0,70.0",
    "'jan-2,60.0,60.0",
    "Line 2,60.0,60.0",
    "Marker 1,60.0,60.0",
    "May,60.0,60.0",
    "Job,Station,Minutes before,Minutes after",
    "'6 AM,'SEP1,120,120",
    "'6 AM,'DEC2,300,300",
    "'6 AM,'3-1,60,60",
  ]
}

// Gives the name to the operator and to the press, and returns every cell that names either.
fn exported_as(name: Str) -> List<Text> {
  var study = improved_factory()
  study.rename_job(0, Name(name))
  study.rename_station(0, Name(name))
  cells = csv.rows(to_csv(study), ',').flat_map(row => row)
  cells.filter(cell => cell.trim_chars("'") == name)
}

// The job is in 4 cells, and the station in 4.
fn everywhere(cell: Str) -> List<Text> { List.filled(8, Text(cell)) }

const date_words = "AM PM Sept Jan Feb Mar Apr May Jun Jul Aug Sep Oct Nov Dec January February "
  + "March April June July August September October November December"

test "each word of a date, in any case, is marked wherever it's exported with a number" {
  listed = each(date_words.words().list())
  word: Text = each(Text(listed), listed.lower_ascii(), listed.upper_ascii())
  for name in [
    "{word}1",
    "12 {word}",
    "3-{word}-27",
    "{word} 1, 6:30 pM",
    "={word}1",
    "-1 {word}",
  ] {
    expect exported_as(name) == everywhere("'{name}")
  }

  for name in ["{word}", "{word} pm", "{word}s 1", "1 x{word}", "{word}é 1", "{word} 1 北"] {
    expect exported_as(name) == everywhere(name)
  }
}

test "a name that's only near to a date is exported as it is" {
  name = each("Line 2", "#N/A", "Ma 1", "Marc 1", "Septe 1", "JanFeb 1", "6 A.M.", "Jan 1st", "12")
  expect exported_as(name) == everywhere(name)
}

test "a tie that quieting makes is exported with the first station" {
  joinery = sheet_of([("Saw", 94), ("Lathe", 86), ("Office", 60)], [("Joiner", [80, 160, 240])])
  var study = Study(joinery)
  study.try_change(:quiet(Quieting { station: 0, cut: 5 }))
  expect to_csv(study).lines()[1] == "Joiner,480,175.5%,OVER,Saw,84.2%,within,Saw,87.5,84.3"
}

test "a level below 0 is exported as a plain number, and a dose of nothing has no level" {
  var study =
    Study(sheet_of([("Booth", 0), ("Boiler", none)], [("Tester", [60, 0]), ("Stoker", [0, 480])]))
  study.set_shift(0, 60)

  // The writer quotes each cell of a row that has a minus sign, so this reads them back.
  expect csv.rows(to_csv(study), ',')[1..3].map(row => row.join(",")) == [
    "Tester,60,0.1%,within,Booth,0.1%,within,Booth,-9.0,-9.0",
    "Stoker,480,≥0.0%,unmeasured,,≥0.0%,unmeasured,,,",
  ]
}
