// Edits the sheet's cells and its criteria, and checks what the screen then says.
import ./driver {
  Driver, backspace, clear, delete, down, end, escape, home, left, line_of, right, up,
}
import ./samples { example, factory, improved_factory }
import ./sheet { Sheet }
import ./study { Study }

test "a sheet is typed in from nothing" {
  var user = Driver(Study(Sheet.new()))
  expect user.press("").contains("Press s to add a station")

  screen = user.press("sPress\r94\rsOffice\r\rjOperator\r30\r")
  expect line_of(screen, "Operator") == "Operator 480 30 · │ 450 min short"
  expect line_of(user.press("="), "Operator") == "Operator 480 30 450 │ ≥50.0% unmeasured Press"
  expect line_of(user.press(up + "70\r"), "Operator").ends_with("│ 53.0% within Press")
}

test "a new job needs a name of its own, and is filled in on the sheet as measured" {
  var user = Driver(example())
  var screen = user.press("m5\rjpacker\r")
  expect screen.contains("The name packer is already in use.")
  expect line_of(screen, "New job") == "New job's name: packer" and screen.contains("with 1 change")

  screen = user.press(clear + "Driver\r")
  expect screen.contains("Noise dose sheet, as measured")
  expect line_of(screen, "Driver").ends_with("│ 480 min short")
  expect line_of(user.press("="), "Driver") == "Driver 480 480 · · · · │ 800.0% OVER Press"
}

test "the limit and the halving apply to every row" {
  var user = Driver(Study(factory()))
  screen = user.press("l89\rh5\r")
  expect screen.contains("8 h at 89.0 dB(A), halved per 5.0 dB")
  expect line_of(screen, "Packer").ends_with("25.0% within Packing")
  expect line_of(screen, "Operator").ends_with("73.4% within Press")
}

test "opening a cell and accepting it changes nothing, and leaves nothing to undo" {
  var user = Driver(Study(factory()))
  _ = user.press(left + "600\r")
  edited = user.state.study
  _ = user.press(each("", left, home, up, up + up, up + end) + "\r\r")
  expect user.state.study == edited and user.state.mode is :browsing

  _ = user.press("u")
  expect user.state.study == Study(factory())
}

test "a blank level reads as unmeasured, and opens empty for a number to be typed" {
  var user = Driver(Study(factory()))
  expect user.press(up + end).contains("dB(A) at Boiler: unmeasured")
  expect line_of(user.press("\r8"), "dB(A) at") == "dB(A) at Boiler: 8"
}

test "a refused answer can be corrected or abandoned" {
  var user = Driver(Study(factory()))
  screen = user.press("2000\r")
  expect screen.contains("from 0 to 1440") and screen.contains("minutes at Press: 2000")
  expect line_of(user.press(backspace + "\r"), "Operator").ends_with("110 min extra")

  _ = user.press("5" + escape)
  expect user.state.study.sheet.jobs[0].minutes == [200, 120, 270, 0]
}

test "= refuses to go below nothing" {
  var user = Driver(Study(factory()))
  expect user.press("500\r=").contains("already take more than the shift")
}

test "a command that's for another kind of cell says where to move, and isn't a step" {
  var user = Driver(example())
  expect user.press(left + delete)
    .contains("A job needs a shift. To remove the job, move to its name.")
  expect user.press("=").contains("Move to a job's minutes first.")
  expect user.press("w").contains("Move to a job's minutes first.")
  expect user.press(right + up + "b").contains("Move to a job's row first.")
  expect user.press("u").contains("There's nothing to undo.")
}

test "the changed sheet can't be edited" {
  var user = Driver(improved_factory())
  expect user.press("\t" + each("5", "\r", "=", delete)).contains("Press Tab to edit")
  expect user.state.study == improved_factory() and user.state.mode is :browsing
}

test "Delete empties a number or removes what's named, and u brings it all back" {
  var user = Driver(Study(factory()))
  expect line_of(user.press(delete), "Operator").ends_with("90 min short")
  expect line_of(user.press(up + delete), "dB(A)") == "dB(A) ? 88.0 79.0 ? │"
  expect user.press(up + delete).contains("Removed Press.")
  expect user.press(down + down + home + delete).contains("Removed Operator.")
  expect user.highlighted() == "Packer"

  _ = user.press("uuuu")
  expect user.state.study == Study(factory()) and user.press("u").contains("nothing to undo")
}

test "emptying a level or some minutes says what was there, and how to get it back" {
  var user = Driver(example())
  var screen = user.press(up + delete)
  expect line_of(screen, "dB(A)").starts_with("dB(A) ? 90.5")
  expect screen.contains("Emptied Press's level, which was 94.0 dB(A). Press u to undo.")

  screen = user.press("u" + down + delete)
  expect line_of(screen, "Operator").ends_with("│ 120 min short")
  expect screen.contains("Emptied Operator's 120 min at Press. Press u to undo.")
}

const ways_to_empty: [Str] = [delete, backspace, "\r" + clear + "\r"]

// It mustn't offer u for a cell that was already empty, since that would undo something else.
test "however a level is emptied, the screen says what was there, if anything was" {
  at = each(0..5)
  station = example().sheet.stations[at]
  var user = Driver(example())
  screen = user.press(up + right.repeat(at) + each(ways_to_empty))
  expect user.state.study.sheet.stations[at].level is none
  expect screen.contains("Press u to undo.") == (station.level is not none)
  expect screen.contains("{station.name}'s level, which was {station.level_text()} dB(A)")
    == (station.level is not none)

  _ = user.press("u")
  expect user.state.study == example()
}

test "however minutes are emptied, the screen says what was there, if anything was" {
  (row, column) = (each(0..5), each(0..5))
  (job, station) = (example().sheet.jobs[row], example().sheet.stations[column])
  minutes = job.minutes[column]

  // Without these minutes in the shift, = empties the cell too.
  var study = example()
  study.set_shift(row, job.shift - minutes)
  var user = Driver(study)
  screen = user.press(down.repeat(row) + right.repeat(column) + each(ways_to_empty + ["0\r", "="]))
  expect user.state.study.sheet.jobs[row].minutes[column] == 0
  expect screen.contains("Press u to undo.") == (minutes > 0)
  expect screen.contains("{job.name}'s {minutes} min at {station.name}") == (minutes > 0)

  _ = user.press("u")
  expect user.state.study == study
}

test "a job that doesn't add up stops an export" {
  var user = Driver(Study(factory()))
  expect user.press("1\re").contains("Can't export yet: Operator's minutes don't add up")
}
