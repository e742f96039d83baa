// Checks the rows, their colors, moving about and the help.
import ./change { Quieting }
import ./driver { Driver, down, end, escape, home, left, line_of, page_down, page_up, right, up }
import ./samples { factory, improved_factory, large_sheet, packing_hall, sheet_of }
import ./sheet { Minutes, Sheet }
import ./sound { Criteria, Level }
import ./study { Study }

test "each row has its minutes, its dose and its largest contributor" {
  var user = Driver(Study(factory()))
  screen = user.press("")
  expect screen.contains("8 h at 85.0 dB(A), halved per 3.0 dB")
  expect line_of(screen, "Job") == "Job Shift Press Saw Packing Boiler │ Dose Limit Largest"
  expect line_of(screen, "dB(A)") == "dB(A) 94.0 88.0 79.0 ? │"
  expect line_of(screen, "Operator") == "Operator 480 90 120 270 · │ 214.1% OVER Press"
  expect line_of(screen, "Fitter") == "Fitter 480 · 120 240 120 │ ≥62.5% unmeasured Saw"
}

test "the arrows move the highlight" {
  var user = Driver(Study(factory()))
  for (keys, cell) in [("", "90"), (right, "120"), (up, "88.0"), (up, "Saw"), (end, "Boiler")] {
    _ = user.press(keys)
    expect user.highlighted() == cell
  }

  _ = user.press(down + down + down + home + right + left)
  expect user.highlighted() == "Packer"
}

test "Page Down and Page Up move ten jobs, or as far as there are jobs" {
  var user = Driver(packing_hall())
  for (keys, job) in [
    ("", "Packer 1"),
    (page_down, "Packer 11"),
    (page_down, "Operator"),
    (page_up, "Packer 10"),
  ] {
    expect user.press(keys).contains(" {job}'s minutes at Packing: ")
  }
}

test "a large sheet scrolls, with the names and the results in view" {
  var user = Driver(Study(large_sheet()))
  screen = user.press(end + page_down.repeat(5))
  expect user.highlighted() == "480" and line_of(screen, "J50").ends_with("│ 100.0% within S30")
  expect screen.contains("–50 of 50") and screen.contains("–30 of 30")
}

test "Before and After are under their own headings, and in their own row after a scroll" {
  var study = Study(large_sheet())
  study.try_change(:quiet(Quieting { station: 29, cut: 3 }))
  var user = Driver(study)
  screen = user.press("\t" + page_down.repeat(5))
  expect line_of(screen, "Job").contains("│ Before After Limit")
  expect line_of(screen, "J50").ends_with("│ 100.0% 50.0% within S30")
}

test "each dose has the color of its own verdict, before and after" {
  var user = Driver(improved_factory())
  _ = user.press("\t")
  expect user.words_in(:red, "Operator") == "214.1%"
  expect user.words_in(:green, "Operator") == "57.9% within"
  expect user.words_in(:yellow, "Fitter") == "≥62.5% ≥62.5% unmeasured"

  // The packer takes a minute at the boiler.
  _ = user.press(down + right + right + "w" + down + right + "\r1\r")
  expect user.words_in(:green, "Packer") == "25.0%"
  expect user.words_in(:yellow, "Packer") == "≥68.7% unmeasured"
}

test "a job that doesn't add up has a color of its own" {
  var user = Driver(Study(factory()))
  _ = user.press(down + "1\r")
  expect user.words_in(:magenta, "Packer") == "1 min extra"
}

test "an exact tie names the first station, and a minute more names the second" {
  (first, second, minutes, result): ((Str, Level?), (Str, Level?), List<Minutes>, Str) = each(
    (("Saw", 89), ("Lathe", 86), [80, 160, 240], "│ 84.2% within Saw"),
    (("Lathe", 86), ("Saw", 89), [160, 80, 240], "│ 84.2% within Lathe"),
    (("Saw", 89), ("Lathe", 86), [80, 161, 239], "│ 84.5% within Lathe"),
  )
  var user = Driver(Study(sheet_of([first, second, ("Office", 60)], [("Joiner", minutes)])))
  expect line_of(user.press(""), "Joiner").ends_with(result)
}

test "an exact tie names the first station at 90 dB(A) and 5 dB too" {
  var joinery = sheet_of([("Saw", 97), ("Lathe", 92), ("Office", 60)], [("Joiner", [80, 160, 240])])
  joinery.criteria = Criteria { limit: 90, exchange_rate: 5 }
  var user = Driver(Study(joinery))
  expect line_of(user.press(""), "Joiner").ends_with("│ 88.8% within Saw")
}

test "? explains the keys, with every line whole at 80 by 24, until Esc" {
  var user = Driver(Study(factory()))
  screen = user.press("?")
  for (key, action) in key_guide { expect screen.contains("│ {key.pad_end(8)}{action} ") }
  for start in ["│ Arrows", "│ x Set the most", "│ k Mark", "│ p Plan", "│ Esc close"] {
    expect line_of(screen, start).starts_with(start)
  }

  expect screen.contains("Try quieting the machine in this column.")
  expect line_of(screen, "│ v ").contains("daily levels in dB(A)")
  expect line_of(screen, "│ u r ").contains("Undo, redo")
  expect screen.contains("leaves out a task that hasn't been measured.")
  expect not user.press(escape).contains("Try quieting")
}

test "an empty sheet has no cell to edit, and q or ? closes its help" {
  var user = Driver(Study(Sheet.new()))
  start = user.press("")
  expect user.press("\r").contains("Add a station or a job first.")
  for close in ["q", "?"] {
    expect user.press("?").contains("Try quieting")
    expect user.press(close) == start
  }
}
