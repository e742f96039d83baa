import ./samples { factory, sheet_of }
import ./sheet { Minutes }
import ./sound { Criteria, Decibels, ExchangeRate, Level, Limit, dose_text }

fn first_job(grid: Sheet) -> Dose { of(grid, grid.jobs[0]) else panic("its minutes add up") }

test "each job gets its dose, its largest contributor and its verdict" {
  grid = factory()
  doses = grid.jobs.filter_map(job => of(grid, job))
  expect doses.map(dose => dose_text(dose.exposure)) == ["214.1", "25.0", "62.5"]
  expect doses.map(dose => dose.largest) == [0, 2, 1]
  expect doses.map(dose => verdict(dose)) == [:over, :within, :unmeasured]
}

test "decibels aren't averaged" {
  // The average of these is 80 dB(A), and weighted by time it's 63.75.
  dose = first_job(sheet_of([("Hammer", 100), ("Office", 60)], [("Smith", [45, 435])]))
  expect dose_text(dose.exposure) == "300.3" and verdict(dose) == :over
}

test "the largest contributor goes by time and loudness together, and the first wins a tie" {
  expect first_job(sheet_of([("A", 100), ("B", 85)], [("Job", [5, 475])])).largest == 1
  expect first_job(sheet_of([("A", 85), ("B", 88)], [("Job", [320, 160])])).largest == 0
}

test "the largest contributor is found among stations far below the limit" {
  var grid = sheet_of([("Store", 20), ("Office", 30)], [("Clerk", [400, 80])])
  grid.criteria = Criteria { limit: 120, exchange_rate: 2 }
  expect first_job(grid).largest == 1
}

test "exactly a full dose is within the limit, and a minute more isn't" {
  var grid = sheet_of([("A", 88), ("B", 82)], [("Job", [160, 320])])
  expect first_job(grid).exposure == full_dose and verdict(first_job(grid)) == :within

  grid.set_shift(0, 481)
  grid.set_minutes(0, 1, 321)
  expect verdict(first_job(grid)) == :over
}

test "a job whose minutes are one out has no dose" {
  grid = sheet_of([("Office", 50)], [("Clerk", [each(0, 479, 481)])])
  expect of(grid, grid.jobs[0]) is none and verdict(none) == :unbalanced
}

test "an unmeasured station matters only to a job that spends time there" {
  stations: List<(Str, Level?)> = [("Office", 50), ("Boiler", none), ("Press", 94)]
  expect verdict(first_job(sheet_of(stations, [("Job", [480, 0, 0])]))) == :within
  expect verdict(first_job(sheet_of(stations, [("Job", [479, 1, 0])]))) == :unmeasured
  expect verdict(first_job(sheet_of(stations, [("Job", [0, 1, 479])]))) == :over
  expect first_job(sheet_of(stations, [("Job", [0, 480, 0])])).largest is none
}

// The handbook's formula is the sum of time spent over time allowed.
test "a dose and its largest contributor match the handbook's formula" (
  limit: Limit,
  exchange_rate: ExchangeRate,
  tasks: [(Level, u8); 5],
) {
  var grid = Sheet.new(), shares = List<F64>()
  grid.criteria = Criteria { limit, exchange_rate }
  grid.add_job("Job", 1 + tasks.sum(((_, minutes)) => Int(minutes)))
  for station, (level, minutes) in tasks {
    spent: Minutes = if station == 0 { Int(minutes) + 1 } else { minutes }
    grid.add_station("Station {station}", level)
    grid.set_minutes(0, station, spent)
    allowed = 480.0 / F64(2).pow(F64(level.units - limit.units) / F64(exchange_rate.units))
    shares.push(F64(spent) / allowed)
  }

  expected = shares.sum()
  share = F64(first_job(grid).exposure) / F64(full_dose)
  expect (share - expected).abs() <= 1e-11 + expected * 1e-12

  check_largest(grid)
}

// Checks that the first job's largest contributor adds more than each task before it, and no less
// than any after it. Tasks can only tie a whole number of doublings apart, where this is exact.
fn check_largest(grid: Sheet) {
  largest = first_job(grid).largest else panic("every task is measured")
  minutes = grid.jobs[0].minutes
  levels = grid.stations.filter_map(station => station.level?.units)
  for at, level in levels {
    doublings = F64(level - levels[largest]) / F64(grid.criteria.exchange_rate.units)
    added = F64(minutes[at]) * F64(2).pow(doublings)
    expect if at < largest { added < F64(minutes[largest]) } else { added <= F64(minutes[largest]) }
  }
}

// Checks a job that has just these two tasks, in either order.
fn check_pair(criteria: Criteria, one: (Level, Minutes), other: (Level, Minutes)) {
  for (first, second) in [(one, other), (other, one)] {
    var grid = sheet_of([("A", first.0), ("B", second.0)], [("Job", [first.1, second.1])])
    grid.criteria = criteria
    grid.set_shift(0, first.1 + second.1)
    check_largest(grid)
  }
}

test "the first task wins any tie, and either one wins by a minute" (
  criteria: Criteria,
  level: Level,
  spent: u8,
) {
  for doublings in 0..=10 {
    gap = Decibels.units(doublings * criteria.exchange_rate.units)
    other = Level.of(level + gap) else Level.of(level - gap) else continue
    minutes = 1 + Int(spent) % (1439 / (1 + (1 << doublings)))
    for extra in -1..=1 {
      longer = (minutes << doublings) + extra
      check_pair(criteria, (max(level, other), minutes), (min(level, other), longer))
    }
  }
}

// At any exchange rate, no two tasks come closer without a tie. They're a billionth apart.
test "the nearest thing to a tie goes to the task that adds more" {
  criteria = Criteria { limit: each(50, 85, 120), exchange_rate: 7.8 }
  for tenths in 0..=1600 - 23 {
    check_pair(criteria, (Decibels.units(tenths + 23), 366), (Decibels.units(tenths), 449))
  }
}
