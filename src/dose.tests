import ./samples { factory, sheet_of }
import ./sheet { Minutes }
import ./sound { Criteria, ExchangeRate, Level, Limit, dose_text }

fn first_job(grid: Sheet) -> Dose { of(grid, grid.jobs[0]) else panic("its minutes add up") }

test "each job gets its dose, its largest contributor and its verdict" {
  grid = factory()
  doses = grid.jobs.filter_map(job => of(grid, job))
  expect doses.map(dose => dose_text(dose.exposure)) == ["214.1", "25.0", "62.5"]
  expect doses.map(dose => dose.largest) == [0, 2, 1]
  expect doses.map(dose => verdict(dose)) == [:over, :within, :unmeasured]
}

test "decibels aren't averaged" {
  // The average of these is 80 dB(A), and weighted by time it's 63.75.
  dose = first_job(sheet_of([("Hammer", 100), ("Office", 60)], [("Smith", [45, 435])]))
  expect dose_text(dose.exposure) == "300.3" and verdict(dose) == :over
}

test "the largest contributor goes by time and loudness together, and the first wins a tie" {
  expect first_job(sheet_of([("A", 100), ("B", 85)], [("Job", [5, 475])])).largest == 1
  expect first_job(sheet_of([("A", 85), ("B", 88)], [("Job", [320, 160])])).largest == 0
}

test "the largest contributor is found among stations far below the limit" {
  var grid = sheet_of([("Store", 20), ("Office", 30)], [("Clerk", [400, 80])])
  grid.criteria = Criteria { limit: 120, exchange_rate: 2 }
  expect first_job(grid).largest == 1
}

test "exactly a full dose is within the limit, and a minute more isn't" {
  var grid = sheet_of([("A", 88), ("B", 82)], [("Job", [160, 320])])
  expect first_job(grid).exposure == full_dose and verdict(first_job(grid)) == :within

  grid.set_shift(0, 481)
  grid.set_minutes(0, 1, 321)
  expect verdict(first_job(grid)) == :over
}

test "a job whose minutes are one out has no dose" {
  grid = sheet_of([("Office", 50)], [("Clerk", [each(0, 479, 481)])])
  expect of(grid, grid.jobs[0]) is none and verdict(none) == :unbalanced
}

test "an unmeasured station matters only to a job that spends time there" {
  stations: List<(Str, Level?)> = [("Office", 50), ("Boiler", none), ("Press", 94)]
  expect verdict(first_job(sheet_of(stations, [("Job", [480, 0, 0])]))) == :within
  expect verdict(first_job(sheet_of(stations, [("Job", [479, 1, 0])]))) == :unmeasured
  expect verdict(first_job(sheet_of(stations, [("Job", [0, 1, 479])]))) == :over
  expect first_job(sheet_of(stations, [("Job", [0, 480, 0])])).largest is none
}

// The handbook's formula is the sum of time spent over time allowed.
test "a dose and its largest contributor match the handbook's formula" (
  limit: Limit,
  exchange_rate: ExchangeRate,
  tasks: [(Level, u8); 5],
) {
  var grid = Sheet.new(), shares = List<F64>()
  grid.criteria = Criteria { limit, exchange_rate }
  grid.add_job("Job", 1 + tasks.sum(((_, minutes)) => Int(minutes)))
  for station, (level, minutes) in tasks {
    spent: Minutes = if station == 0 { Int(minutes) + 1 } else { minutes }
    grid.add_station("Station {station}", level)
    grid.set_minutes(0, station, spent)
    allowed = 480.0 / F64(2).pow(F64(level.units - limit.units) / F64(exchange_rate.units))
    shares.push(F64(spent) / allowed)
  }

  expected = shares.sum()
  share = F64(first_job(grid).exposure) / F64(full_dose)
  expect (share - expected).abs() <= 1e-11 + expected * 1e-12

  largest = shares[first_job(grid).largest else panic("every task is measured")]
  expect shares.all(other => other - largest <= 1e-11 + largest * 1e-12)
}
