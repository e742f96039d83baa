// Sets the most that a station can lose and whether it's kept, and checks what those hold back.
import ./driver { Driver, backspace, clear, down, end, escape, home, left, line_of, right, up }
import ./samples { example, factory, improved_factory, large_sheet }
import ./sheet { Name }
import ./study { Study }

test "the settings of the station that she's on are shown, as they were set" {
  var user = Driver(example())
  for (keys, settings) in [
    ("", "Can lose: unknown  Kept: no"),
    ("x7\rm5\r", "Can lose: 7.0 dB  Kept: no"),
    ("k", "Can lose: 7.0 dB  Kept: yes"),
    (right, "Can lose: unknown  Kept: no"),
    (left + up + up, "Can lose: 7.0 dB  Kept: yes"),
    ("x", "Can lose: 7.0 dB  Kept: yes"),
    ("{clear}\r", "Can lose: unknown  Kept: yes"),
    ("uu", "Can lose: 7.0 dB  Kept: no"),
  ] {
    expect user.press(keys).contains(settings)
  }

  expect not user.press(down + down + home).contains("Can lose")
}

test "the settings cost no station or job in view" {
  var user = Driver(Study(large_sheet()))
  expect user.press("x160\rk").contains("jobs 1–12 of 50  stations 1–7 of 30")
}

test "the settings are whole beside a name of any length, and cut nothing off it" {
  name = "P".repeat(each(1..=50))
  var study = Study(factory())
  study.rename_station(0, Name(name))
  var user = Driver(study)
  screen = user.press("x160\rk")
  expect screen.contains("Can lose: 160.0 dB  Kept: yes")
  expect screen.contains("Operator's minutes at {name}: 90")
}

test "x opens holding the present value, which Enter keeps and emptying sets to blank" {
  var user = Driver(example())
  expect line_of(user.press("x"), "Most dB").ends_with("in all: unknown")
  expect line_of(user.press("3\rx"), "Most dB").ends_with("in all: 3.0")
  expect user.press("\r").contains("Can lose: 3.0 dB")
  expect user.press("x{backspace.repeat(3)}\r").contains("Can lose: unknown")

  // Keeping it wasn't an edit.
  _ = user.press("uu")
  expect user.state.study == example()
}

test "x holds what was set for this station, and not what the changes leave of it" {
  var user = Driver(example())
  expect line_of(user.press("x7\rm5\r{right}x0\rx"), "Most dB").ends_with("in all: 0.0")
  expect line_of(user.press("\r{left}x"), "Most dB").ends_with("in all: 7.0")
}

test "what a station can lose counts over all changes, and rules out one that's too deep" {
  var user = Driver(example())
  expect line_of(user.press("x7\rm5\rb"), "│ Quiet Press") == "│ Quiet Press by 2.0 dB to 73.9% │"
  expect user.press(escape + "m2.1\r").contains("Press has 2.0 dB left to lose.")

  var screen = user.press(escape + "x{clear}4.9\r")
  expect screen.contains("1 change no longer fits")
  expect line_of(screen, "Operator").contains("│ 234.2% 234.2% OVER")
  expect user.press("e").contains("Can't export yet: change 1 no longer fits.")
  expect user.press("c").contains("Left out: Press has 4.9 dB left to lose")

  screen = user.press(escape + "u")
  expect not screen.contains("no longer fits")
  expect line_of(screen, "Operator").contains("│ 234.2% 97.2% within")
}

test "a kept station is left out of suggested swaps, but can still be quieted" {
  var user = Driver(example())
  screen = user.press(end + "k" + home + "b")
  expect line_of(screen, "│ Swap 27")
    == "│ Swap 27 min of Operator's Press for Foreman's Packing to 190.3% │"
  expect screen.contains("Quiet Canteen by 5.0 dB") and not screen.contains("'s Canteen")
}

test "a swap by hand is refused if either task is at a kept station" {
  press_for_canteen = home + right + right + "w" + down.repeat(4) + end + "\r"
  var user = Driver(example())
  screen = user.press(end + "k" + each(press_for_canteen, "w"))
  expect screen.contains("Canteen is kept, so its minutes can't be swapped.")
  expect user.state.mode is not :asking(_) and user.state.study.changes.is_empty()
}

test "keeping a station leaves out a swap that was made there, until it's unmarked or undone" {
  var user = Driver(improved_factory())
  expect user.press("\t" + right + each("", right) + "k").contains("1 change no longer fits")
  expect user.press("c").contains(" is kept, so its minutes can't be swapped")
  expect not user.press(escape + each("k", "u")).contains("no longer fits")
  expect user.state.study == improved_factory()
}
