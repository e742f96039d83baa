// Presses u and r, and checks what they do and what they say.
import ./driver { Driver, clear, delete, down, escape, home, left, line_of, right, up }
import ./samples { example, improved_factory }
import ./study { Study }

test "one u too many says which measurement it took back, and r brings it back" {
  var user = Driver(example())
  _ = user.press("{up}97\r{left}m5\r")
  expect user.press("u").contains(`Undid trying "Quiet Press by 5.0 dB".`)

  var screen = user.press("u")
  expect screen.contains("Undid changing Press's level from 94.0 to 97.0.")
  expect line_of(screen, "Operator").contains("│ 234.2% OVER")

  screen = user.press("r")
  expect screen.contains("Redid changing Press's level from 94.0 to 97.0.")
  expect line_of(screen, "dB(A)").starts_with("dB(A) 97.0")
  expect line_of(screen, "Operator").contains("│ 434.2% OVER")

  screen = user.press("r")
  expect screen.contains(`Redid trying "Quiet Press by 5.0 dB".`)
  expect screen.contains("with 1 change")
  expect user.press("r").contains("There's nothing to redo.")

  _ = user.press("ul87\r")
  edited = user.state.study
  expect user.press("r").contains("There's nothing to redo.") and user.state.study == edited
}

test "a plan's cuts go and come back together, whatever she looks at in between" {
  var user = Driver(example())
  _ = user.press("p\r")
  expect user.press("u").contains("Undid adding the plan's 2 cuts.")
  expect user.state.study == example()

  screen = user.press("v{down}rc")
  expect screen.contains("1. Quiet Press by 4.7 dB")
    and screen.contains("2. Quiet Grinder by 0.6 dB")
}

test "a dropped change is named when u brings it back" {
  var user = Driver(example())
  screen = user.press("m1\rc{delete}{delete}{escape}u")
  expect screen.contains(`Undid dropping "Quiet Press by 1.0 dB".`)
    and screen.contains("with 1 change")
}

test "in a name, r is only a letter, and giving up on the name leaves the step to redo" {
  var user = Driver(example())
  expect user.press("l87\rujr").contains("New job's name: r") and user.state.study == example()
  expect user.press(escape + "r").contains("8 h at 87.0 dB(A)")
}

// Each kind of step, as it's made from the operator's minutes at the press, and what it's called.
const steps: [(Str, Str)] = [
  ("30\r", "changing Operator's minutes at Press from 90 to 30"),
  (down + right + right + delete, "changing Packer's minutes at Packing from 480 to 0"),
  (left + "600\r", "changing Operator's shift from 480 to 600 min"),
  (left + "600\r=", "changing Operator's minutes at Press from 90 to 210"),
  (up + right + "91.5\r", "changing Saw's level from 88.0 to 91.5"),
  (up + delete, "changing Press's level from 94.0 to unmeasured"),
  ("sLathe\r80\r", "changing Lathe's level from unmeasured to 80.0"),
  (up + up + "\r" + clear + "Punch\r", "renaming Press to Punch"),
  (down + home + "\r" + clear + "Loader\r", "renaming Packer to Loader"),
  ("sLathe\r" + escape, "adding the station Lathe"),
  ("jWelder\r", "adding the job Welder"),
  (up + up + delete, "removing Press and 1 change"),
  (down + down + home + delete, "removing Fitter"),
  ("l87\r", "changing the daily limit from 85.0 to 87.0 dB(A)"),
  ("h5\r", "changing the halving from 3.0 to 5.0 dB"),
  ("d2\r", "changing the suggested cut from 5.0 to 2.0 dB"),
  (right + "x7\r", "changing the most dB that Saw can lose from unknown to 7.0"),
  ("k", "marking Press as kept"),
  ("kk", "unmarking Press as kept"),
  (right + "m2\r", `trying "Quiet Saw by 2.0 dB"`),
  ("w" + down + right + "\r5\r", `trying "Swap 5 min of Operator's Press for Packer's Saw"`),
  ("b\r", `trying "Quiet Press by 5.0 dB"`),
  ("c" + delete + escape, `dropping "Quiet Press by 6.0 dB"`),
  ("l82\rp\r", "adding the plan's 2 cuts"),
]

test "u and r both name the step, whatever kind it is" {
  (keys, words) = each(steps)
  var user = Driver(improved_factory(), (160, 24))
  _ = user.press(keys)
  edited = user.state.study
  expect user.press("u").contains("Undid {words}.") and user.state.study != edited
  expect user.press("r").contains("Redid {words}.") and user.state.study == edited
}

// Each makes at most one step, or none if it's refused or changes nothing.
const commands: [Str] = [
  "30\r",
  "=",
  delete,
  "\r\r",
  "sLathe\r",
  "jWelder\r",
  "l82\r",
  "h5\r",
  "d2\r",
  "x7\r",
  "k",
  "m2\r",
  "w" + down + right + "\r\r",
  "b\r",
  "p\r",
  "c" + delete,
  "\t",
  "v",
  up,
  down,
  right,
  home,
]

type Action = undo | redo | command(u8)

test "u and r move through just the studies that she's had, and a new step ends the way forward" (
  actions: [Action; 20],
) {
  set_time_limit(120s)
  var user = Driver(improved_factory()), had: List<Study> = [improved_factory()], at = 0
  for action in actions {
    match action {
      :undo => {
        expect user.press("u").contains(if at > 0 { "Undid " } else { "nothing to undo" })
        at = max(at - 1, 0)
      }
      :redo => {
        expect user.press("r")
          .contains(if at + 1 < had.size { "Redid " } else { "nothing to redo" })
        at = min(at + 1, had.size - 1)
      }
      :command(choice) => {
        _ = user.press(commands[choice % commands.size] + escape)
        if user.state.study != had[at] {
          at += 1
          had.truncate(at)
          had.push(user.state.study)
        }
      }
    }

    expect user.state.study == had[at]
  }

  _ = user.press("u".repeat(at) + "r".repeat(at))
  expect user.state.study == had[at]
}
