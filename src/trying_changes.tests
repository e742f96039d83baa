// Tries changes by hand, and checks the grid and the refusals. What she's told after a swap is in
// swapping.tests.
import ./driver { Driver, down, end, home, line_of, right }
import ./samples { factory, improved_factory }
import ./study { Study }

test "quieting a machine and swapping tasks show before and after, and Tab goes back" {
  var user = Driver(Study(factory()), (100, 24))
  expect line_of(user.press("m6\r"), "Operator").ends_with("│ 214.1% 101.6% OVER Saw")

  expect user.press(right + "w").contains("Move to the task to swap for Operator's Saw.")
  expect user.press(down + right + "\r").contains("Minutes to swap, up to 120")
  screen = user.press("\r")
  expect screen.contains("with 2 changes") and user.state.study == improved_factory()
  expect line_of(screen, "Operator") == "Operator 480 90 0 390 · │ 214.1% 57.9% within Press"
  expect line_of(screen, "Packer") == "Packer 480 · 120 360 · │ 25.0% 68.8% within Saw"

  expect line_of(user.press("\t"), "Operator") == "Operator 480 90 120 270 · │ 214.1% OVER Press"
}

test "quieting by hand offers the cut that was set" {
  var user = Driver(Study(factory()))
  expect user.press("d9\rm\rc").contains("1. Quiet Press by 9.0 dB")
}

test "swapping into an unmeasured task takes a job out of within" {
  var user = Driver(Study(factory()))
  screen = user.press(down + right + right + "w" + down + right + "\r1\r")
  expect line_of(screen, "Packer").contains("│ 25.0% ≥25.0% unmeasured")
}

test "a swap is offered the minutes that the earlier changes leave" {
  var user = Driver(improved_factory())
  expect user.press(right + "w").contains("Operator has too few minutes at Saw.")
  expect user.press(down + "w" + down + right + "\r").contains("Minutes to swap, up to 120")
}

test "a change that can't be made says why" {
  (keys, reason): (Text, Str) = each(
    (end + "m", "Boiler hasn't been measured."),
    (home + "m", "Move to a station's column first."),
    (home + "x", "Move to a station's column first."),
    (home + "k", "Move to a station's column first."),
    ("x0\rm\r", "Press has 0.0 dB left to lose."),
    ("m95\r", "Press can't go below 0 dB(A)."),
    (down + "w", "Packer has too few minutes at Press."),
    ("w" + right + "\r", "Choose another job's minutes at another station."),
    ("w" + down + right + right + "\r91\r", "Operator has too few minutes at Press."),
    ("1\rw", "Operator's minutes don't add up to the shift."),
  )
  var user = Driver(Study(factory()))
  expect user.press(keys).contains(reason) and user.state.study.changes.is_empty()
}
