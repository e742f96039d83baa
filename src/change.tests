import ./samples { factory }

// The operator hands the press to the packer, and does some packing.
fn press_for_packing(minutes: SwapMinutes) -> Change {
  :swap(Swap { job: 0, station: 0, other_job: 1, other_station: 2, minutes })
}

test "quieting lowers one station's level" {
  var grid = factory()
  Change.quiet(Quieting { station: 0, cut: 4.5 }).apply(edit grid)
  expect grid.stations.map(station => station.level) == [89.5, 88, 79, none]
  expect grid.jobs == factory().jobs
}

test "a station can't be quieted if it's unmeasured, or to below nothing" {
  var grid = factory()
  expect Change.quiet(Quieting { station: 3, cut: 5 }).apply(edit grid) fails :unmeasured(3)
  expect Change.quiet(Quieting { station: 0, cut: 94.1 }).apply(edit grid) fails :too_quiet(0)
  Change.quiet(Quieting { station: 0, cut: 94 }).apply(edit grid)
  expect grid.stations[0].level == 0
}

test "quieting uses up what a station can lose, and a refusal says what's left" {
  var grid = factory()
  grid.set_can_lose(0, 7)
  Change.quiet(Quieting { station: 0, cut: 5 }).apply(edit grid)
  expect Change.quiet(Quieting { station: 0, cut: each(2.1, 95) }).apply(edit grid) fails :too_deep(
    0,
    2,
  )

  Change.quiet(Quieting { station: 0, cut: 2 }).apply(edit grid)
  expect grid.stations[0].level == 87 and grid.stations[0].can_lose == 0
}

test "a swap trades equal minutes, up to all that a job has" {
  var grid = factory()
  expect press_for_packing(91).apply(edit grid) fails :too_few_minutes(0, 0)
  press_for_packing(90).apply(edit grid)
  expect grid.jobs.map(job => job.minutes)
    == [[0, 120, 360, 0], [90, 0, 390, 0], [0, 120, 240, 120]]
}

test "the other job needs the minutes too, and both have to add up" {
  var grid = factory()
  grid.move_minutes(1, 2, 1, 470)
  expect press_for_packing(11).apply(edit grid) fails :too_few_minutes(1, 2)

  job: Size = each(0, 1)
  grid.set_shift(job, 500)
  expect press_for_packing(10).apply(edit grid) fails :unbalanced(job)
}

test "a swap neither gives nor takes minutes at a kept station, which can still be quieted" {
  var grid = factory()
  station: Size = each(0, 2)
  grid.set_kept(station, true)
  expect press_for_packing(1).apply(edit grid) fails :kept(_)
  Change.quiet(Quieting { station, cut: 5 }).apply(edit grid)
  expect grid.jobs == factory().jobs
}

test "changes and refusals are described by name" {
  grid = factory()
  expect press_for_packing(30).describe(grid)
    == "Swap 30 min of Operator's Press for Packer's Packing"
  expect Change.quiet(Quieting { station: 1, cut: 5 }).describe(grid) == "Quiet Saw by 5.0 dB"
  expect Misfit.too_few_minutes(1, 0).describe(grid) == "Packer has too few minutes at Press"
}
