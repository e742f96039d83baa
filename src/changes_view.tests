import sim
import ./driver {
  Driver, backspace, clear, delete, down, end, escape, home, left, line_of, page_up, right, up,
}
import ./samples { example, factory, improved_factory }
import ./study { Study }

test "changes are listed, and dropped one at a time" {
  var user = Driver(improved_factory())
  screen = user.press("\tc")
  expect screen.contains("1. Quiet Press by 6.0 dB") and screen.contains("2. Swap 120 min")
  expect line_of(user.press(down + delete + escape), "Operator").contains("│ 214.1% 101.6%")

  expect user.press("c" + delete).contains("as measured") and user.state.study == Study(factory())
  expect user.press(escape + "c").contains("No changes are being tried yet.")
}

test "a change that stops fitting is pointed out" {
  var user = Driver(improved_factory())
  expect user.press("91\r").contains("1 change no longer fits")
  expect user.press("c").contains("Left out: Operator's minutes don't add up to the shift")
}

test "two changes that stop fitting are both explained, and Backspace drops one" {
  var user = Driver(example())
  var screen = user.press("m2\rm3\r\t{up}{delete}")
  expect line_of(screen, "Operator").contains("│ ≥34.2% unmeasured")
  expect screen.contains("2 changes no longer fit, and are left out.")
  expect user.press("c").count("Left out: Press hasn't been measured") == 2

  screen = user.press(backspace)
  expect screen.contains("1. Quiet Press by 3.0 dB") and not screen.contains("2. Quiet")
}

test "changes follow their station through a new name, its removal and undoing that" {
  var user = Driver(example())
  var screen = user.press("m2\rm3\r\t{up}{up}\r{clear}Punch\rc")
  expect screen.contains("1. Quiet Punch by 2.0 dB") and screen.contains("2. Quiet Punch by 3.0 dB")

  screen = user.press(escape + delete)
  expect screen.contains("Removed Punch and 2 changes. Press u to undo.")
  expect line_of(screen, "Operator").ends_with("│ 120 min short")

  screen = user.press("u")
  expect screen.contains("Undid removing Punch and 2 changes. Press r to redo.")
  expect line_of(screen, "Operator").contains("│ 234.2% OVER")
}

test "removing a job or a station drops its changes, and leaves the others as they read" {
  (to_name, removed): (Text, Str) = each((home, "Operator"), (up + up, "Press"))
  var user = Driver(Study(factory()), (100, 30))
  _ = user.press("w" + down + right + right + "\r5\r")  // The operator's press for packing.
  _ = user.press("w" + down + left + "\r7\r")  // The packer's packing for the fitter's saw.
  _ = user.press("m2\r\t" + up + up + left)

  expect user.press(to_name + delete).contains("Removed {removed} and 1 change.")
  screen = user.press("c")
  expect screen.contains("1. Swap 7 min of Packer's Packing for Fitter's Saw")
  expect screen.contains("2. Quiet Saw by 2.0 dB") and user.state.study.changes.size == 2
}

test "the change that's dropped is the one that's selected" {
  var user = Driver(improved_factory())
  expect user.press("c" + delete).contains("1. Swap 120 min")
  expect user.state.study.changes == improved_factory().changes[1..]
}

test "one Delete too many in the list leaves the measurement behind it alone" {
  var user = Driver(example())
  screen = user.press("{up}m1\rc{delete.repeat(3)}{backspace}")
  expect user.state.study == example()
  expect screen.contains("Changes being tried") and screen.contains("There are no changes left.")

  after = user.press(escape)
  expect line_of(after, "dB(A)").starts_with("dB(A) 94.0")
  expect line_of(after, "Operator").contains("│ 234.2% OVER")
  expect user.press("uc").contains("1. Quiet Press by 1.0 dB")
}

// Every key but Esc and Ctrl-C. Those that drop a change come up most.
fn list_keys() -> List<Text> {
  named: List<Text> = [up, down, left, right, home, end, page_up, "\r", "\t"]
  printable = List.filled_by(95, at => "{Char(u8(0x20 + at))}")
  named + printable + List.filled(50, Text(delete)) + List.filled(50, Text(backspace))
}

test "whatever is pressed in the list, it stays open until Esc and alters no measurement" (
  choices: [u8; 12],
) {
  all_keys = list_keys()
  var user = Driver(improved_factory())
  _ = user.press(sim.one_of(["", up, up + up, home]) + "c")
  for choice in choices {
    screen = user.press(all_keys[choice % all_keys.size])
    expect screen.contains("Changes being tried") and user.state.study.sheet == factory()
    expect screen.contains("There are no changes left.") == user.state.study.changes.is_empty()
  }

  expect not user.press(escape).contains("Changes being tried")
}
