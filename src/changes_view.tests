import ./driver { Driver, delete, down, escape, line_of }
import ./samples { factory, improved_factory }
import ./study { Study }

test "changes are listed, and dropped one at a time" {
  var user = Driver(improved_factory())
  screen = user.press("\tc")
  expect screen.contains("1. Quiet Press by 6.0 dB") and screen.contains("2. Swap 120 min")
  expect line_of(user.press(down + delete + escape), "Operator").contains("│ 214.1% 101.6%")

  expect user.press("c" + delete).contains("as measured") and user.state.study == Study(factory())
  expect user.press("c").contains("No changes are being tried yet.")
}

test "a change that stops fitting is pointed out" {
  var user = Driver(improved_factory())
  expect user.press("91\r").contains("1 change no longer fits")
  expect user.press("c").contains("Left out: Operator's minutes don't add up to the shift")
}
