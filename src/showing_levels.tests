// Presses v, and checks the daily levels on the screen.
import ./change { Quieting }
import ./driver { Driver, down, end, escape, home, left, line_of, page_down, right, up }
import ./samples { example, large_sheet, sheet_of }
import ./sheet { Sheet }
import ./sound { Level }
import ./study { Study }

test "v switches the grid to daily levels and back, and leaves the suggestions in percent" {
  var user = Driver(example())
  start = user.press("")
  screen = user.press("v")
  expect line_of(screen, "dB(A)").ends_with("│ dB(A)") and line_of(start, "dB(A)").ends_with("│")
  expect line_of(screen, "Operator").ends_with("│ 88.7 OVER Press")
  expect line_of(screen, "Packer").ends_with("│ 77.6 within Packing")
  expect line_of(screen, "Fitter").ends_with("│ ≥83.7 unmeasured Grinder")
  expect line_of(screen, "Foreman").ends_with("│ 82.4 within Press")
  expect line_of(screen, "│ Quiet") == "│ Quiet Press by 5.0 dB to 97.2% │"
  expect user.state.study == example()
  expect user.press("v") == start
}

test "v works from anywhere on the grid, even in the middle of a swap" {
  var user = Driver(example())
  screen = user.press(each(home, left, up, up + up, down + end, "w" + down) + "v")
  expect line_of(screen, "Operator").contains("│ 88.7 OVER")
}

test "v works on an empty sheet, and a level can be below 0" {
  var user = Driver(Study(Sheet.new()))
  screen = user.press("vsBooth\r0\rjTester\r{left}60\r=")
  expect line_of(screen, "Tester").ends_with("│ -9.0 within Booth")
}

test "in a name, v is only a letter" {
  var user = Driver(example())
  screen = user.press("jOven\r")
  expect line_of(screen, "Oven").starts_with("Oven 480") and screen.contains("│ 234.2% OVER")
}

test "the list of suggestions and the plan stay in percentages" {
  var user = Driver(example())
  expect line_of(user.press("vb"), "│ Quiet") == "│ Quiet Press by 5.0 dB to 97.2% │"
  expect user.press(escape + "p").contains("Fitter is unmeasured, at ≥52.6%")
}

test "levels are shown before and after, and last through Tab and undo" {
  var user = Driver(example())
  screen = user.press("m5\rv")
  expect line_of(screen, "Job").contains("│ Before After Limit")
  expect line_of(screen, "dB(A)").ends_with("│ dB(A) dB(A)")
  expect line_of(screen, "Operator").contains("│ 88.7 84.9 within")
  expect line_of(screen, "Packer").contains("│ 77.6 77.6 within")
  expect user.words_in(:red, "Operator") == "88.7"
  expect user.words_in(:green, "Operator") == "84.9 within"

  expect line_of(user.press("\t"), "Operator").contains("│ 88.7 OVER")
  expect line_of(user.press("u"), "Operator").contains("│ 88.7 OVER")
  expect user.state.study == example() and user.press("u").contains("nothing to undo")
}

test "a level is in its own row after a scroll" {
  var study = Study(large_sheet())
  study.try_change(:quiet(Quieting { station: 29, cut: 3 }))
  var user = Driver(study)
  expect line_of(user.press("v\t" + page_down.repeat(5)), "J50").ends_with("│ 85.0 82.0 within S30")
}

test "levels follow the edits to the shifts and the minutes" {
  stations: List<(Str, Level?)> = [("Saw", 91), ("Bench", 78), ("Office", 65)]
  var user = Driver(Study(sheet_of(stations, [
    ("Sawyer", [480, 0, 0]),
    ("Joiner", [0, 480, 0]),
    ("Clerk", [0, 0, 480]),
  ])))
  screen = user.press("vjPart-timer\r{left}240\r=jNights\r{left}720\r{right}=")
  for (job, level) in [
    ("Sawyer", "91.0"),
    ("Joiner", "78.0"),
    ("Clerk", "65.0"),
    ("Part-timer", "88.0"),
    ("Nights", "79.8"),
  ] {
    expect line_of(screen, job).contains("│ {level} ")
  }
}

test "a level changes with the halving, and not with the limit" {
  var user = Driver(Study(sheet_of([("Hammer", 100), ("Floor", 90)], [("Smith", [60, 420])])))
  for (keys, result) in [
    ("l90\rh5\r", "137.5%"),
    ("v", "92.3"),
    ("h3\r", "93.3"),
    ("l85\r", "93.3"),
  ] {
    expect line_of(user.press(keys), "Smith").contains("│ {result} OVER")
  }
}

test "a job that doesn't add up has no level" {
  var user = Driver(example())
  screen = user.press("v{down}{down}{right}{right}434\r")
  expect line_of(screen, "Packer").ends_with("│ 1 min short")
}
