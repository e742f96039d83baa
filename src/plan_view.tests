import ./comparison
import ./driver { Driver, clear, down, end, escape, home, left, line_of, right, up }
import ./samples { example, sheet_of }
import ./sheet { Name, Sheet }
import ./study { Study }

// Returns the rows that scroll at 80 by 24, without the border or the scrollbar.
fn rows_of(screen: Str) -> List<Text> {
  screen.lines()[4..18].map(line => Text(Text.from_chars(line.char_list()[1..77]).trim()))
}

fn lines_of(screen: Str) -> List<Text> { rows_of(screen).filter(row => not row.is_empty()) }

test "p shows the plan, from anywhere on the grid" {
  var user = Driver(example())
  expect lines_of(user.press(each("", home, left, up, up + up + end) + "p")) == [
    "Jobs over: 2 before, 0 after",
    "Jobs within: 2 before, 4 after",
    "Jobs unmeasured: 1 before, 1 after",
    "Quiet Press by 4.7 dB",
    "Quiet Grinder by 0.6 dB",
    "Fitter is unmeasured, at ≥52.6%",
  ]
  expect user.words_in(:yellow, "Fitter") == "Fitter is unmeasured, at ≥52.6%"
}

test "Enter adds the cuts as ordinary changes, and one u takes them all back" {
  var user = Driver(example())
  screen = user.press("p\r")
  expect line_of(screen, "Operator").contains("│ 234.2% 98.8% within")
  expect line_of(screen, "Finisher").contains("│ 112.8% 99.8% within")
  expect comparison.to_csv(user.state.study)
    .contains("Changes tried\r\nQuiet Press by 4.7 dB\r\nQuiet Grinder by 0.6 dB\r\n\r\n")

  expect lines_of(user.press("p"))[..4] == [
    "Jobs over: 0 before, 0 after",
    "Jobs within: 4 before, 4 after",
    "Jobs unmeasured: 1 before, 1 after",
    "There's nothing to cut.",
  ]
  _ = user.press(each(escape, "\r") + "u")
  expect user.state.study == example()
}

test "the cuts come after her own changes, and can be dropped singly" {
  var user = Driver(example())
  screen = user.press(down + right + "w" + down + right + "\r60\r\tp\rc")
  expect screen.contains("1. Swap 60 min of Finisher's Grinder for Packer's Packing")
  expect screen.contains("2. Quiet Press by 4.9 dB") and screen.contains("with 2 changes")
  expect line_of(user.press(escape), "Operator").contains("│ 234.2% 98.7% within")

  expect user.press("c" + down + driver.delete).contains("with 1 change")
}

test "Esc changes nothing, and nor does Enter if there's nothing to cut" {
  (setup, close) = each(("", escape), ("m1\r", escape), ("m1\r\t", escape), ("p\r\t", "\r"))
  var user = Driver(example())
  screen = user.press(setup)
  study = user.state.study
  expect user.press("p" + close) == screen and user.state.study == study
}

test "a job that's out of reach is named as still over" {
  var user = Driver(example())
  lines = lines_of(user.press("x3\rp"))
  expect lines[0] == "Jobs over: 2 before, 1 after"
  expect lines[3..6]
    == ["Quiet Press by 3.0 dB", "Quiet Grinder by 10.0 dB", "Operator is still over, at 114.1%"]
  expect user.words_in(:red, "Operator") == "Operator is still over, at 114.1%"
}

test "with nothing to cut, it still has its counts and names" {
  var user = Driver(Study(sheet_of([("Saw", 95.1)], [("Sawyer", [480])])))
  expect lines_of(user.press("x0\rp")) == [
    "Jobs over: 1 before, 1 after",
    "Jobs within: 0 before, 0 after",
    "Jobs unmeasured: 0 before, 0 after",
    "There's nothing to cut.",
    "Sawyer is still over, at 1031.5%",
  ]
}

test "a job with an unmeasured task is never counted as within" {
  var user = Driver(Study(sheet_of([("Saw", 91), ("Boiler", none)], [("Stoker", [240, 240])])))
  expect lines_of(user.press("p")) == [
    "Jobs over: 1 before, 0 after",
    "Jobs within: 0 before, 0 after",
    "Jobs unmeasured: 0 before, 1 after",
    "Quiet Saw by 3.0 dB",
    "Stoker is unmeasured, at ≥100.0%",
  ]
  expect user.press(escape + right + "239\rp")
    .contains("Can't plan yet: Stoker's minutes don't add up to the shift.")
}

test "a plan builds on a cut by hand, and is refused while that doesn't fit" {
  var user = Driver(example())
  expect lines_of(user.press("x7\rm5\rp")).filter(line => line.starts_with("Quiet"))
    == ["Quiet Grinder by 0.6 dB"]
  expect user.press(escape + "x{clear}4.9\rp").contains("Can't plan yet: change 1 no longer fits.")
  expect user.press("up").contains("Quiet Grinder by 0.6 dB")
}

test "a long plan can be read to its end at 80 by 24, with whole names" {
  name = each("Press", "long ".repeat(30), "x".repeat(200), "wide ".repeat(400))
  var factory = Sheet.new()
  for at in 0..3 { factory.add_station(Name("{name}{at}"), 110) }
  for at in 0..30 {
    factory.add_job(Name("{if at % 10 == 9 { name } else { "Job" }}{at}"), 480)
    factory.set_minutes(at, at % 3, 480)
  }

  // Each press of Down brings in one more row, until the last job's is in view.
  var user = Driver(Study(factory))
  var rows = rows_of(user.press("p"))
  for _ in 0..300 {
    if squeezed(rows.join("")).contains("29isstillover,at3200.0%") { break }
    rows.push(rows_of(user.press(down)).last() else "")
  }

  all_read = squeezed(rows.join(""))
  for station in factory.stations {
    expect all_read.contains(squeezed("Quiet {station.name} by 10.0 dB"))
  }

  for job in factory.jobs {
    expect all_read.contains(squeezed("{job.name} is still over, at 3200.0%"))
  }
}

fn squeezed(text: Str) -> Text { text.replace(" ", "") }

test "a plan doesn't hide that the sheet isn't saved" {
  var user = Driver(example())
  user.state.save_problem = "another program has changed the file"
  expect user.press("p").contains("NOT SAVED: another program")
}
