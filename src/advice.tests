import ./samples { factory, sheet_of }
import ./sound { Decibels, dose_text }

fn listed(grid: Sheet, job: Size, cut: Cut) -> List<Text> {
  for_job(grid, job, cut).map(found => "{found.change.describe(grid)}: {dose_text(found.saving)}")
}

test "quietings and swaps are ranked together" {
  expect listed(factory(), 0, 3) == [
    "Quiet Press by 3.0 dB: 75.0",
    "Swap 46 min of Operator's Press for Packer's Packing: 74.3",
    "Quiet Saw by 3.0 dB: 25.0",
    "Quiet Packing by 3.0 dB: 7.1",
  ]
  expect listed(factory(), 0, 1)[0].starts_with("Swap 46 min")
}

test "a station is quieted by what it has left if that's less, and not at all if it has none" {
  var grid = factory()
  grid.set_can_lose(0, 3)
  grid.set_can_lose(1, 0)
  grid.set_can_lose(2, 6.1)
  expect listed(grid, 0, 6).filter(line => line.starts_with("Quiet"))
    == ["Quiet Press by 3.0 dB: 75.0", "Quiet Packing by 6.0 dB: 10.6"]
}

test "a swap evens out two doses when there's room for that" {
  grid = sheet_of([("Saw", 87), ("Office", 60)], [("Sawyer", [480, 0]), ("Clerk", [0, 480])])
  expect listed(grid, 0, 0.1)[0].starts_with("Swap 240 min")
}

test "a colleague who is over, unmeasured or doesn't add up isn't offered more noise" {
  theirs: List<Minutes> = each([100, 380, 0], [0, 479, 1], [0, 479, 0])
  grid = sheet_of(
    [("Press", 94), ("Office", 60), ("Boiler", none)],
    [("Operator", [480, 0, 0]), ("Colleague", theirs)],
  )
  expect listed(grid, 0, 3) == ["Quiet Press by 3.0 dB: 400.0"]
}

test "there's no advice without a dose, or about an unmeasured station" {
  grid = sheet_of([("Press", 94), ("Boiler", none)], [("Short", [479, 0]), ("Stoker", [0, 480])])
  expect listed(grid, each(0, 1), 3).is_empty()
}

type Quarter = Int where 0 <= it <= 120
type Loudness = Int where 750 <= it <= 1000

fn exposure_of(grid: Sheet, job: Size) -> Exposure {
  dose.of(grid, grid.jobs[job])?.exposure else panic("its minutes add up")
}

fn is_within(grid: Sheet, job: Size) -> Bool {
  dose.verdict(dose.of(grid, grid.jobs[job])) is :within
}

// Tries every length of every swap with this colleague. For each pair of stations it keeps the
// shortest that makes the higher of the two doses least, and returns the largest saving of those.
fn best_saving_by_trial(grid: Sheet, other_job: Size) -> Exposure {
  own = exposure_of(grid, 0)
  if not is_within(grid, other_job) or exposure_of(grid, other_job) >= own { return 0 }

  var best: Exposure = 0
  for station in 0..grid.stations.size {
    for other_station in 0..grid.stations.size {
      if station == other_station { continue }
      one_minute = Change.swap(Swap { job: 0, station, other_job, other_station, minutes: 1 })
      var tried = copy grid, least = own
      loop {
        one_minute.apply(edit tried) catch _ { break }
        higher = max(exposure_of(tried, 0), exposure_of(tried, other_job))
        if higher >= least or not is_within(tried, other_job) { break }
        least = higher
        best = max(best, own - exposure_of(tried, 0))
      }
    }
  }

  best
}

test "each suggestion saves what it says, harms nobody, and no better swap is missed" (
  levels: [Loudness; 3],
  times: [(Quarter, Quarter); 3],
  kept: u8,
) {
  var grid = Sheet.new()
  for at, tenths in levels { grid.add_station("Station {at}", Decibels.units(tenths)) }
  for job, (first, second) in times {
    grid.add_job("Job {job}", 240)
    for at, minutes in [first, second, 240 - first - second] { grid.set_minutes(job, at, minutes) }
  }

  // Half of the sheets have a kept station.
  if kept % 6 < 3 { grid.set_kept(kept % 6, true) }

  var savings: List<Exposure> = [0, 0, 0]
  for found in for_job(grid, 0, 5) {
    var after = copy grid
    found.change.apply(edit after)
    expect found.saving > 0 and exposure_of(after, 0) == exposure_of(grid, 0) - found.saving
    for job in 0..3 { expect is_within(after, job) or not is_within(grid, job) }
    if found.change is :swap(trade) { savings[trade.other_job] = found.saving }
  }

  expect savings == [0, best_saving_by_trial(grid, 1), best_saving_by_trial(grid, 2)]
}
