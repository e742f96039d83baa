// Checks that what a small window cuts off never misleads.
import ./change { Quieting }
import ./driver { Driver, clear, left, line_of, page_down, up }
import ./samples { factory, improved_factory, large_sheet, sheet_of }
import ./study { Study }

test "a dose is shown whole or not at all, in a window of any size" {
  var user = Driver(Study(factory()), (each(0..70), each(0, 3, 24)))
  row = user.press("").lines().first_where(line => line.contains("│ 2"))
  expect row is none or (row else "").contains("214.1% OVER")
}

test "so are the Before and After doses, and the word beside them" {
  var user = Driver(improved_factory(), (each(0..80), 24))
  for line in user.press("\t").lines() {
    if line.contains(" Fitter ") { expect line.contains("≥62.5% ≥62.5% unmeasured") }
  }
}

test "a level is shown whole or not at all, in a window of any size" {
  var user = Driver(improved_factory(), (each(0..80), 24))
  for line in user.press("v\t").lines() {
    if line.contains(" Fitter ") { expect line.contains("≥83.0 ≥83.0 unmeasured") }
  }
}

test "a suggestion's dose is whole, or in a window too narrow for it, left out" {
  columns = each(0..80)
  var user = Driver(improved_factory(), (columns, 40))
  row = user.press("\t").lines().first_where(line => line.contains("to 3"))
  expect if columns >= 14 { (row else "").ends_with("to 32.2% │") } else { row is none }
}

fn two_stations(quiet: Str, loud: Str) -> Study {
  Study(sheet_of([(quiet, 80), (loud, 95)], [("Operator", [240, 240])]))
}

test "a suggestion of 174.5% doesn't read as 17" {
  var user = Driver(two_stations("Line 1", "Line 12"), (12, 24))
  expect not user.press("").contains("to 17…")
}

test "the window's edge doesn't turn the largest contributor into another station" {
  var user = Driver(two_stations("Line 1", "Line 12"), (44, 24))
  expect line_of(user.press(""), "Operator").ends_with("OVER Lin…12")
}

test "the largest contributor's name is whole if there's room for it" {
  var user = Driver(two_stations("Assembly line north", "Assembly line south"))
  expect line_of(user.press(""), "Operator").ends_with("OVER Assembly line south")
}

test "at any width, each word in the grid is whole or marked as cut" {
  set_time_limit(120s)
  var study = Study(large_sheet())
  study.rename_station(29, each("S30", "S3000000000000000000"))
  study.try_change(:quiet(Quieting { station: 29, cut: 3 }))
  keys = page_down.repeat(5) + each("", "\t")
  var wide = Driver(study, (400, 24)), user = Driver(study, (each(0..100), 24))
  whole = Set.of((wide.press(keys) + " stations 30 The window is too small.").words().list())

  for line in user.press(keys).lines().first_items(15) {
    for word in line.words() {
      is_rule_or_range = word.contains("─") or word.contains("–")
      expect whole.has(word) or word.ends_with("…") or is_rule_or_range
    }
  }
}

test "a long question leaves room for its answer" {
  var user = Driver(Study(factory()), (45, 24))
  expect line_of(user.press("h4.5"), "Increase").ends_with("4.5")
}

test "what's typed can be seen, whatever the question, in any window that shows the grid" {
  set_time_limit(120s)
  var study = Study(factory())
  study.rename_job(0, "Hydraulic press operator on the night shift, at weekends")
  var user = Driver(study, (each(30..90), 24))
  retype = "\r" + clear
  keys = each(retype, left + retype, up + retype, "s", "j", "l", "h", "d", "x", "m", "e")
  expect user.press("{keys}123.4").contains("123.4")
}
