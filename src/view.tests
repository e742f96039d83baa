import ./change { Quieting }
import ./driver { Driver, down, end, escape, home, left, line_of, page_down, right, up }
import ./samples { example, factory, improved_factory, large_sheet, sheet_of }
import ./sheet { Minutes, Sheet }
import ./sound { Criteria, Level }
import ./study { Study }

test "each row has its minutes, its dose and its largest contributor" {
  var user = Driver(Study(factory()))
  screen = user.press("")
  expect screen.contains("8 h at 85.0 dB(A), halved per 3.0 dB")
  expect line_of(screen, "Job") == "Job Shift Press Saw Packing Boiler │ Dose Limit Largest"
  expect line_of(screen, "dB(A)") == "dB(A) 94.0 88.0 79.0 ? │"
  expect line_of(screen, "Operator") == "Operator 480 90 120 270 · │ 214.1% OVER Press"
  expect line_of(screen, "Fitter") == "Fitter 480 · 120 240 120 │ ≥62.5% unmeasured Saw"
}

test "the arrows move the highlight" {
  var user = Driver(Study(factory()))
  for (keys, cell) in [("", "90"), (right, "120"), (up, "88.0"), (up, "Saw"), (end, "Boiler")] {
    _ = user.press(keys)
    expect user.highlighted() == cell
  }

  _ = user.press(down + down + down + home + right + left)
  expect user.highlighted() == "Packer"
}

test "a large sheet scrolls, with the names and the results in view" {
  var user = Driver(Study(large_sheet()))
  screen = user.press(end + page_down.repeat(5))
  expect user.highlighted() == "480" and line_of(screen, "J50").ends_with("│ 100.0% within S30")
  expect screen.contains("–50 of 50") and screen.contains("–30 of 30")
}

test "Before and After are under their own headings, and in their own row after a scroll" {
  var study = Study(large_sheet())
  study.try_change(:quiet(Quieting { station: 29, cut: 3 }))
  var user = Driver(study)
  screen = user.press("\t" + page_down.repeat(5))
  expect line_of(screen, "Job").contains("│ Before After Limit")
  expect line_of(screen, "J50").ends_with("│ 100.0% 50.0% within S30")
}

test "a job that doesn't add up stops an export" {
  var user = Driver(Study(factory()))
  expect user.press("1\re").contains("Can't export yet: Operator's minutes don't add up")
}

test "? explains the keys" {
  var user = Driver(Study(factory()))
  expect user.press("?").contains("Try quieting the machine in this column.")
  expect not user.press(escape).contains("Try quieting")
}

test "the help fits on 80 by 24, with the keys for planning" {
  var user = Driver(Study(factory()))
  screen = user.press("?")
  for start in ["│ Arrows", "│ x Set the most", "│ k Mark", "│ p Plan", "│ Esc close"] {
    expect line_of(screen, start).starts_with(start)
  }
}

test "every line of the help is whole at 80 by 24, and they give v and r" {
  var user = Driver(Study(factory()))
  screen = user.press("?")
  for (key, action) in key_guide { expect screen.contains("│ {key.pad_end(8)}{action} ") }
  expect line_of(screen, "│ v ").contains("daily levels in dB(A)")
  expect line_of(screen, "│ u r ").contains("Undo, redo")
  expect screen.contains("leaves out a task that hasn't been measured.")
}

test "each dose has the color of its own verdict, before and after" {
  var user = Driver(improved_factory())
  _ = user.press("\t")
  expect user.words_in(:red, "Operator") == "214.1%"
  expect user.words_in(:green, "Operator") == "57.9% within"
  expect user.words_in(:yellow, "Fitter") == "≥62.5% ≥62.5% unmeasured"

  // The packer takes a minute at the boiler.
  _ = user.press(down + right + right + "w" + down + right + "\r1\r")
  expect user.words_in(:green, "Packer") == "25.0%"
  expect user.words_in(:yellow, "Packer") == "≥68.7% unmeasured"
}

test "a job that doesn't add up has a color of its own" {
  var user = Driver(Study(factory()))
  _ = user.press(down + "1\r")
  expect user.words_in(:magenta, "Packer") == "1 min extra"
}

test "an exact tie names the first station, and a minute more names the second" {
  (first, second, minutes, result): ((Str, Level?), (Str, Level?), List<Minutes>, Str) = each(
    (("Saw", 89), ("Lathe", 86), [80, 160, 240], "│ 84.2% within Saw"),
    (("Lathe", 86), ("Saw", 89), [160, 80, 240], "│ 84.2% within Lathe"),
    (("Saw", 89), ("Lathe", 86), [80, 161, 239], "│ 84.5% within Lathe"),
  )
  var user = Driver(Study(sheet_of([first, second, ("Office", 60)], [("Joiner", minutes)])))
  expect line_of(user.press(""), "Joiner").ends_with(result)
}

test "an exact tie names the first station at 90 dB(A) and 5 dB too" {
  var joinery = sheet_of([("Saw", 97), ("Lathe", 92), ("Office", 60)], [("Joiner", [80, 160, 240])])
  joinery.criteria = Criteria { limit: 90, exchange_rate: 5 }
  var user = Driver(Study(joinery))
  expect line_of(user.press(""), "Joiner").ends_with("│ 88.8% within Saw")
}

test "v switches the grid to daily levels and back, and leaves the suggestions in percent" {
  var user = Driver(example())
  start = user.press("")
  screen = user.press("v")
  expect line_of(screen, "dB(A)").ends_with("│ dB(A)") and line_of(start, "dB(A)").ends_with("│")
  expect line_of(screen, "Operator").ends_with("│ 88.7 OVER Press")
  expect line_of(screen, "Packer").ends_with("│ 77.6 within Packing")
  expect line_of(screen, "Fitter").ends_with("│ ≥83.7 unmeasured Grinder")
  expect line_of(screen, "Foreman").ends_with("│ 82.4 within Press")
  expect line_of(screen, "│ Quiet") == "│ Quiet Press by 5.0 dB to 97.2% │"
  expect user.state.study == example()
  expect user.press("v") == start
}

test "levels are shown before and after, and last through Tab and undo" {
  var user = Driver(example())
  screen = user.press("m5\rv")
  expect line_of(screen, "Job").contains("│ Before After Limit")
  expect line_of(screen, "dB(A)").ends_with("│ dB(A) dB(A)")
  expect line_of(screen, "Operator").contains("│ 88.7 84.9 within")
  expect line_of(screen, "Packer").contains("│ 77.6 77.6 within")
  expect user.words_in(:red, "Operator") == "88.7"
  expect user.words_in(:green, "Operator") == "84.9 within"

  expect line_of(user.press("\t"), "Operator").contains("│ 88.7 OVER")
  expect line_of(user.press("u"), "Operator").contains("│ 88.7 OVER")
  expect user.state.study == example() and user.press("u").contains("nothing to undo")
}

test "levels follow the edits to the shifts and the minutes" {
  stations: List<(Str, Level?)> = [("Saw", 91), ("Bench", 78), ("Office", 65)]
  var user = Driver(Study(sheet_of(stations, [
    ("Sawyer", [480, 0, 0]),
    ("Joiner", [0, 480, 0]),
    ("Clerk", [0, 0, 480]),
  ])))
  screen = user.press("vjPart-timer\r{left}240\r=jNights\r{left}720\r{right}=")
  for (job, level) in [
    ("Sawyer", "91.0"),
    ("Joiner", "78.0"),
    ("Clerk", "65.0"),
    ("Part-timer", "88.0"),
    ("Nights", "79.8"),
  ] {
    expect line_of(screen, job).contains("│ {level} ")
  }
}

test "a level changes with the halving, and not with the limit" {
  var user = Driver(Study(sheet_of([("Hammer", 100), ("Floor", 90)], [("Smith", [60, 420])])))
  for (keys, result) in [
    ("l90\rh5\r", "137.5%"),
    ("v", "92.3"),
    ("h3\r", "93.3"),
    ("l85\r", "93.3"),
  ] {
    expect line_of(user.press(keys), "Smith").contains("│ {result} OVER")
  }
}

test "a job that doesn't add up has no level" {
  var user = Driver(example())
  screen = user.press("v{down}{down}{right}{right}434\r")
  expect line_of(screen, "Packer").ends_with("│ 1 min short")
}

test "v works on an empty sheet, and a level can be below 0" {
  var user = Driver(Study(Sheet.new()))
  screen = user.press("vsBooth\r0\rjTester\r{left}60\r=")
  expect line_of(screen, "Tester").ends_with("│ -9.0 within Booth")
}

test "v works from anywhere on the grid, even in the middle of a swap" {
  var user = Driver(example())
  screen = user.press(each(home, left, up, up + up, down + end, "w" + down) + "v")
  expect line_of(screen, "Operator").contains("│ 88.7 OVER")
}

test "in a name, v is only a letter" {
  var user = Driver(example())
  screen = user.press("jOven\r")
  expect line_of(screen, "Oven").starts_with("Oven 480") and screen.contains("│ 234.2% OVER")
}

test "the list of suggestions and the plan stay in percentages" {
  var user = Driver(example())
  expect line_of(user.press("vb"), "│ Quiet") == "│ Quiet Press by 5.0 dB to 97.2% │"
  expect user.press(escape + "p").contains("Fitter is unmeasured, at ≥52.6%")
}

test "a level is in its own row after a scroll" {
  var study = Study(large_sheet())
  study.try_change(:quiet(Quieting { station: 29, cut: 3 }))
  var user = Driver(study)
  expect line_of(user.press("v\t" + page_down.repeat(5)), "J50").ends_with("│ 85.0 82.0 within S30")
}
