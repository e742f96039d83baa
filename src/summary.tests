import ./samples { factory, sheet_of }

fn words(grid: Sheet) -> List<Text> {
  grid.jobs.map(job => of(grid, job)).map(it => "{it.dose}|{it.status}|{it.largest}")
}

test "a dose with an unmeasured task is shown as a lower bound" {
  expect words(factory()) == ["214.1%|OVER|Press", "25.0%|within|Packing", "≥62.5%|unmeasured|Saw"]
}

test "minutes that don't add up are shown in place of a dose" {
  grid = sheet_of([("Office", 60)], [("Short", [450]), ("Long", [481])])
  expect words(grid) == ["|30 min short|", "|1 min extra|"]
}

test "a dose that's over on its measured tasks alone is still a lower bound" {
  grid = sheet_of([("Press", 94), ("Boiler", none)], [("Some", [90, 390]), ("None", [0, 480])])
  expect words(grid) == ["≥150.0%|OVER|Press", "≥0.0%|unmeasured|"]
}

test "a dose that's barely over doesn't read as 100.0%" {
  grid = sheet_of([("A", 85), ("B", 85.1)], [("At", [480, 0]), ("Over", [479, 1])])
  expect words(grid) == ["100.0%|within|A", "100.1%|OVER|A"]
}

test "a daily level has one decimal place, and a ≥ if a task is unmeasured" {
  grid = sheet_of(
    [("Press", 94), ("Boiler", none)],
    [("All", [480, 0]), ("Some", [60, 420]), ("None", [0, 480]), ("Short", [479, 0])],
  )
  expect grid.jobs.map(job => level(grid, job)) == ["94.0", "≥85.0", "", ""]
}

test "a daily level has a minus sign just when it's below 0" {
  (minutes, text): (Int, Str) = each((60, "-9.0"), (420, "-0.5"), (479, "0.0"), (480, "0.0"))
  var grid = sheet_of([("Booth", 0)], [("Tester", [minutes])])
  grid.set_shift(0, minutes)
  expect level(grid, grid.jobs[0]) == text
}
