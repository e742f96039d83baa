// Presses keys at random, and checks the rules against what's on the screen.
import ./driver { Driver, delete, down, end, escape, home, left, line_of, right, up }
import ./samples { improved_factory }
import ./sheet { Job, Sheet }
import ./study { Study }

const moves: [Str] = [up, down, down, left, right, right, home, end, "\t", "\r", escape, delete]

const commands: [Str] = [
  "=",
  "u",
  "b",
  "b\r",
  "c",
  "m\r",
  "m90\r",
  "w",
  "w" + down + right + "\r\r",
  "e\r",
  "?",
  "l80\r",
  "h5\r",
  "d2\r",
  "sLathe\r",
  "jWelder\r",
  "0\r",
  "60\r",
  "100\r",
  "480\r",
]

// The handbook's formula, which shares nothing with the program's.
fn may_be_called_within(grid: Sheet, job: Job) -> Bool {
  var share = 0.0
  for at, minutes in job.minutes {
    if minutes == 0 { continue }
    level = grid.stations[at].level else return false
    doublings = F64((level - grid.criteria.limit).units) / F64(grid.criteria.exchange_rate.units)
    share += F64(minutes) * F64(2).pow(doublings) / 480.0
  }

  job.minutes.sum() == job.shift and share <= 1.0
}

test "whatever is pressed, within is only shown where it's true, and the work can be reloaded" (
  choices: [u8; 24],
) {
  set_time_limit(120s)
  all_keys = moves + commands
  var user = Driver(improved_factory(), (160, 50))
  for choice in choices {
    screen = user.press(all_keys[choice % all_keys.size])
    shown = user.state.shown_sheet()
    rows = screen.lines()[4..]
    for at, job in shown.jobs {
      expect rows[at].contains("within") == may_be_called_within(shown, job)
    }
  }

  expect Study.from_json(user.state.study.to_json()) == user.state.study
}
