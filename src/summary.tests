import ./samples { factory, sheet_of }

fn words(grid: Sheet) -> List<Text> {
  grid.jobs.map(job => of(grid, job)).map(it => "{it.dose}|{it.status}|{it.largest}")
}

test "a dose with an unmeasured task is shown as a lower bound" {
  expect words(factory()) == ["214.1%|OVER|Press", "25.0%|within|Packing", "≥62.5%|unmeasured|Saw"]
}

test "minutes that don't add up are shown in place of a dose" {
  grid = sheet_of([("Office", 60)], [("Short", [450]), ("Long", [481])])
  expect words(grid) == ["|30 min short|", "|1 min extra|"]
}
