// Presses u and r, and checks what they do and what they say.
import ./driver { Driver, left, line_of, up }
import ./samples { example }

test "one u too many says which measurement it took back, and r brings it back" {
  var user = Driver(example())
  _ = user.press("{up}97\r{left}m5\r")
  expect user.press("u").contains(`Undid trying "Quiet Press by 5.0 dB".`)

  var screen = user.press("u")
  expect screen.contains("Undid changing Press's level from 94.0 to 97.0.")
  expect line_of(screen, "Operator").contains("│ 234.2% OVER")

  screen = user.press("r")
  expect screen.contains("Redid changing Press's level from 94.0 to 97.0.")
  expect line_of(screen, "dB(A)").starts_with("dB(A) 97.0")
  expect line_of(screen, "Operator").contains("│ 434.2% OVER")

  screen = user.press("r")
  expect screen.contains(`Redid trying "Quiet Press by 5.0 dB".`)
  expect screen.contains("with 1 change")
  expect user.press("r").contains("There's nothing to redo.")

  _ = user.press("ul87\r")
  edited = user.state.study
  expect user.press("r").contains("There's nothing to redo.") and user.state.study == edited
}
