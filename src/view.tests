import ./driver { Driver, down, end, home, left, line_of, right, up }
import ./samples { factory, sheet_of }
import ./sheet { Sheet }
import ./study { Study }

test "each row has its minutes, its dose and its largest contributor" {
  var user = Driver(Study(factory()))
  screen = user.press("")
  expect screen.contains("8 h at 85.0 dB(A), halved per 3.0 dB")
  expect line_of(screen, "Job") == "Job Shift Press Saw Packing Boiler │ Dose Limit Largest"
  expect line_of(screen, "dB(A)") == "dB(A) 94.0 88.0 79.0 ? │"
  expect line_of(screen, "Operator") == "Operator 480 90 120 270 · │ 214.1% OVER Press"
  expect line_of(screen, "Fitter") == "Fitter 480 · 120 240 120 │ ≥62.5% unmeasured Saw"
}

test "the arrows move the highlight" {
  var user = Driver(Study(factory()))
  for (keys, cell) in [("", "90"), (right, "120"), (up, "88.0"), (up, "Saw"), (end, "Boiler")] {
    _ = user.press(keys)
    expect user.highlighted() == cell
  }

  _ = user.press(down + down + down + home + right + left)
  expect user.highlighted() == "Packer"
}

fn large_sheet() -> Sheet {
  var large = Sheet.new()
  for station in 1..=30 { large.add_station("S{station}", 85) }
  for job in 0..50 {
    large.add_job("J{job + 1}", 480)
    large.set_minutes(job, 29, 431 + job)
  }

  large
}

test "a large sheet scrolls, with the names and the results in view" {
  var user = Driver(Study(large_sheet()))
  screen = user.press(end + "\x1b[6~".repeat(5))
  expect user.highlighted() == "480" and line_of(screen, "J50").ends_with("│ 100.0% within S30")
  expect screen.contains("–50 of 50") and screen.contains("–30 of 30")
}

test "a dose is shown whole or not at all, in a window of any size" {
  var user = Driver(Study(factory()), (each(0..70), each(0, 3, 24)))
  row = user.press("").lines().first_where(line => line.contains("│ 2"))
  expect row is none or (row else "").contains("214.1% OVER")
}
