import ./driver { Driver, down, escape, line_of }
import ./samples { factory, improved_factory }
import ./study { Study }

test "the best changes for the selected job are below the grid" {
  var user = Driver(Study(factory()))
  screen = user.press("")
  expect screen.contains("What would reduce Operator's dose most")
  expect line_of(screen, "│ Quiet") == "│ Quiet Press by 5.0 dB to 111.4% │"
  expect line_of(screen, "│ Swap")
    == "│ Swap 46 min of Operator's Press for Packer's Packing to 139.8% │"
  expect line_of(user.press("d6\r"), "│ Quiet") == "│ Quiet Press by 6.0 dB to 101.6% │"
}

test "it says what's missing from a row" {
  var user = Driver(Study(factory()))
  screen = user.press(down + down)
  expect screen.contains("The full dose isn't known. Measure Boiler.")
  expect line_of(screen, "│ Quiet") == "│ Quiet Saw by 5.0 dB to ≥28.3% │"
  expect user.press("7\r").contains("The minutes come to 487, and the shift is 480.")
  expect user.press("b").contains("There's no change to suggest")
}

test "a suggestion can be tried, and gives the dose that it promised" {
  var user = Driver(Study(factory()))
  expect line_of(user.press("b" + down + "\r"), "Operator").contains("│ 214.1% 139.8% OVER")
  _ = user.press("b" + escape)
  expect user.state.study.changes.size == 1 and user.state.mode is :browsing
}

test "suggestions build on the changes that are already being tried" {
  var user = Driver(improved_factory())
  expect line_of(user.press("b\r"), "Operator").contains("│ 214.1% 32.2% within")
}

test "a suggestion with long names can be read to its end" {
  var study = Study(factory())
  study.rename_job(0, "Hydraulic press operator, night shift")
  study.rename_station(2, "Packing and dispatch bay, north end")
  var user = Driver(study)
  expect user.press("b").contains("north end")
}

test "a suggestion is green only if it would leave the job within the limit" {
  var user = Driver(Study(factory()), (80, 30))
  (open, close) = each(("", ""), ("b", escape))
  _ = user.press("d6\r" + open)
  expect user.words_in(:red, "Quiet Press") == "to 101.6%"

  _ = user.press(close + "d9\r" + open)
  expect user.words_in(:green, "Quiet Press") == "to 82.9%"

  _ = user.press(close + down + down + open)
  expect user.words_in(:yellow, "Quiet Saw") == "to ≥18.8%"
}

test "the list quiets by the cut that was set, as the panel does" {
  var user = Driver(Study(factory()))
  expect not user.press("d9\rb").contains("by 5.0 dB")
  expect line_of(user.press("\r"), "Operator").contains("│ 214.1% 82.9% within")
  expect user.press("c").contains("1. Quiet Press by 9.0 dB")
}

test "the list is for the selected job" {
  var user = Driver(Study(factory()))
  expect line_of(user.press(down + "d3\rb\r"), "Packer").contains("│ 25.0% 12.5% within")
}

test "the panel is about the sheet that's shown" {
  var user = Driver(improved_factory())
  expect line_of(user.press(""), "│ Quiet") == "│ Quiet Press by 5.0 dB to 111.4% │"
  expect line_of(user.press("\t"), "│ Quiet") == "│ Quiet Press by 5.0 dB to 32.2% │"
}

test "it only asks for the stations that the job visits to be measured" {
  var user = Driver(Study(factory()))
  expect user.press("sLathe\r\r" + down + down + down).contains("Measure Boiler.")
}
