// Swaps tasks by hand, and checks what she's told.
import ./driver { Driver, down, line_of, right }
import ./samples { example, sheet_of }
import ./sheet { Name }
import ./study { Study }

fn packing_hall() -> Study {
  var hall = Study(sheet_of([("Packing", 78), ("Press", 94)], []))
  for job in 0..19 {
    hall.add_job(Name("Packer {job + 1}"), 480)
    hall.set_minutes(job, 0, 480)
  }

  hall.add_job("Operator", 480)
  hall.set_minutes(19, 0, 360)
  hall.set_minutes(19, 1, 120)
  hall
}

test "a swap says that it has put a job over, when that job's row has scrolled off" {
  message = "Packer 1 is OVER at 214.9%, and Operator is within at 19.9%."
  var user = Driver(packing_hall())
  screen = user.press("w{down.repeat(19)}{right}\r\r")
  expect screen.contains(message) and user.words_in(:red, message) == message
  expect line_of(screen, "Packer 1 480").starts_with("no such line")
  expect user.state.study.changes.size == 1
}

test "a swap onto an unmeasured task says so, and isn't green" {
  message = "Packer is unmeasured at ≥13.2%, and Fitter is within at 78.4%."
  var user = Driver(example())
  screen = user.press("{down}{down}{right}{right}w{down}{right}\r120\r")
  expect screen.contains(message) and user.words_in(:green, message) == ""
}
