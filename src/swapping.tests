// Swaps tasks by hand, and checks what she's told.
import ./driver { Driver, delete, down, escape, home, left, line_of, page_down, page_up, right }
import ./samples { example, packing_hall }
import ./sheet { Name }

test "a swap says that it has put a job over, when that job's row has scrolled off" {
  message = "Packer 1 is OVER at 214.9%, and Operator is within at 19.9%."
  var user = Driver(packing_hall())
  screen = user.press("w{down.repeat(19)}{right}\r\r")
  expect screen.contains(message) and user.words_in(:red, message) == message
  expect line_of(screen, "Packer 1 480").starts_with("no such line")
  expect user.state.study.changes.size == 1
}

test "a later step that puts a swapped job over gets no message, and p counts that job" {
  var user = Driver(packing_hall())
  expect user.press("{right}m10\r{left}w{page_down}{page_down}{right}w")
    .contains("Minutes to swap, up to 120")
  expect user.press("\r").contains("Packer 1 is within at 34.8%, and Operator is within at 19.9%.")

  _ = user.press("c" + delete)
  expect user.state.notice is none
  screen = user.press(escape + "p")
  expect screen.contains("Jobs over: 1 before, 0 after")
    and screen.contains("Quiet Press by 3.7 dB")
}

test "a swap onto an unmeasured task says so, and isn't green" {
  message = "Packer is unmeasured at ≥13.2%, and Fitter is within at 78.4%."
  var user = Driver(example())
  screen = user.press("{down}{down}{right}{right}w{down}{right}\r120\r")
  expect screen.contains(message) and user.words_in(:green, message) == ""
}

test "a suggested swap is told of when it's redone, and no swap is when it goes" {
  var user = Driver(example(), (200, 24))
  told = "Operator is OVER at 152.9%, and Packer is within at "
  expect not user.press("b{down}\r").contains(told)
  expect not user.press("u").contains("Operator is ")
  expect user.press("r").contains(told)
  expect user.press("c{delete}{escape}u").contains(told)
  expect not user.press("r").contains("Operator is ")
}

test "the message stays in percent while the grid has daily levels" {
  var user = Driver(packing_hall())
  expect user.press("vw{down.repeat(19)}{right}\r\r").contains("Packer 1 is OVER at 214.9%")
}

test "a swap that comes back to a job that doesn't add up gives that job no dose" {
  var user = Driver(packing_hall(), (160, 24))
  screen = user.press("w{down.repeat(19)}{right}\r\r\t100\rc{delete}{escape}u")
  expect screen.contains("Packer 1 is within at 19.9%, and Operator is 20 min short.")
}

test "the message is whole with long names, and in a small window" {
  (name, size) = each(
    ("Packer " + "on the night shift ".repeat(10) + "1", (80, 24)),
    (Text("Packer 1"), (40, 12)),
  )
  var hall = packing_hall()
  hall.rename_job(0, Name(name))
  var user = Driver(hall, size)
  screen = user.press("w{down.repeat(19)}{right}\r\r").words().list().join(" ")
  expect screen.contains("{name} is OVER at 214.9%, and Operator is within at 19.9%.")
}

// Returns the keys that go to a job's minutes at a station, from any row of the example.
fn to_cell(job: Int, station: Int) -> Text {
  home + page_up + down.repeat(job) + right.repeat(2 + station)
}

// Returns the verdict and the dose with the changes, as the job's row has them.
fn in_row(screen: Str, name: Str) -> (Text, Text) {
  results = line_of(screen, name).cut_text("│ ").1 else panic("{name} has no row in\n{screen}")
  words = results.words().list()
  (words[2], words[1])
}

fn check_message(edit user: Driver, name: Str, other_name: Str) {
  screen = user.press("")
  ((verdict, dose), (other_verdict, other_dose)) =
    (in_row(screen, name), in_row(screen, other_name))
  message = "{name} is {verdict} at {dose}, and {other_name} is {other_verdict} at {other_dose}."
  expect screen.contains(message)
  expect user.words_in(:green, message).contains(message)
    == (verdict == "within" and other_verdict == "within")
}

test "whenever a swap is made or comes back, both jobs are told of as their rows show them" {
  set_time_limit(120s)
  jobs = example().sheet.jobs
  (job, other_job) = (each(0..5), each(0..5))
  (station, other_station) = each((0, 2), (2, 1), (2, 3), (4, 2))
  can_swap = jobs[job].minutes[station] > 0 and jobs[other_job].minutes[other_station] > 0
  if job == other_job or not can_swap { return }

  // The swap comes after a quieting, which its message has to allow for.
  var user = Driver(example(), (200, 24))
  _ = user.press("m5\r{to_cell(job, station)}w{to_cell(other_job, other_station)}\r")
  for keys in [Text("\r"), "ur", to_cell(0, 0) + "m1\rc{down}{delete}{escape}u"] {
    _ = user.press(keys)
    check_message(edit user, jobs[job].name, jobs[other_job].name)
  }
}
