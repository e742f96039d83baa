import ./samples { factory, sheet_of }

test "the cursor reaches the headings, and stops at the edges" {
  (grid, start) = (factory(), Cursor.at(0, 0))
  expect start.moved(grid, -1, 0).cell() == :level(0)
  expect start.moved(grid, -9, 0).cell() == :station_name(0)
  expect start.moved(grid, 0, -1).cell() == :shift(0)
  expect start.moved(grid, 0, -9).cell() == :job_name(0)
  expect start.moved(grid, 9, 9).cell() == :minutes(2, 3)
}

test "it stays out of the corner" {
  (grid, start) = (factory(), Cursor.at(0, 0))
  expect start.moved(grid, -1, 0).moved(grid, 0, -1).cell() == :level(0)
  expect start.moved(grid, 0, -1).moved(grid, -1, 0).cell() == :shift(0)
}

test "it finds a cell on a sheet that has only jobs or only stations" {
  expect Cursor {}.moved(sheet_of([], [("Clerk", [])]), 0, 0).cell() == :shift(0)
  expect Cursor {}.moved(sheet_of([("Saw", 90)], []), 0, 0).cell() == :level(0)
}
