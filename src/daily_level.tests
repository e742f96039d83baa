import ./samples { example, sheet_of }
import ./sheet { Minutes }
import ./sound { Criteria, Limit }

const niosh = Criteria { limit: 85, exchange_rate: 3 }

// Builds a sheet with one job, whose shift is just these tasks.
fn day_of(criteria: Criteria, tasks: [(Level?, Minutes)]) -> Sheet {
  var grid = Sheet.new()
  grid.criteria = criteria
  grid.add_job("Job", tasks.sum(((_, minutes)) => minutes))
  for station, (level, minutes) in tasks {
    grid.add_station("Station {station}", level)
    grid.set_minutes(0, station, minutes)
  }

  grid
}

fn level_of(criteria: Criteria, tasks: [(Level?, Minutes)]) -> DailyLevel? {
  grid = day_of(criteria, tasks)
  of(grid, grid.jobs[0])
}

test "each job gets the level of its measured tasks" {
  grid = example().sheet
  expect grid.jobs.map(job => of(grid, job)) == [88.7, 85.6, 77.6, 83.7, 82.4]
}

test "a level is for eight hours, whatever the shift" {
  expect level_of(niosh, [(91, 240)]) == 88
  expect level_of(niosh, [(78, 720)]) == 79.8
  expect level_of(niosh, [(0, 60)]) == -9
}

test "a level goes by the halving, and not by the limit" {
  smith: List<(Level?, Minutes)> = [(100, 60), (90, 420)]
  limit: Limit = each(50, 85, 90, 120)
  expect level_of(Criteria { limit, exchange_rate: 5 }, smith) == 92.3
  expect level_of(Criteria { limit, exchange_rate: 3 }, smith) == 93.3
}

test "eight hours at one station are just its level, however far that is from the limit" {
  criteria = Criteria { limit: each(50, 85, 120), exchange_rate: each(2, 3, 7.7, 10) }
  for tenths in 0..=1600 {
    level: Level = Decibels.units(tenths)
    expect level_of(criteria, [(160, 0), (level, 480)]) == level
  }
}

test "the quietest and the loudest possible days have a level" {
  criteria = Criteria { limit: each(50, 120), exchange_rate: 10 }
  expect level_of(criteria, [(0, 1)]) == -89
  expect level_of(criteria, [(160, 1440)]) == 175.9
}

test "a job that's barely over doesn't read as the limit, and one that's just at it does" {
  expect level_of(niosh, [(85, 479), (85.1, 1)]) == 85.1
  expect level_of(Criteria { limit: 120, exchange_rate: 2 }, [(122, 240), (0, 1)]) == 120.1
  expect level_of(niosh, [(88, 160), (82, 320)]) == 85
}

test "there's no level without a dose, or for a dose of nothing" {
  grid = sheet_of([("Office", 50)], [("Clerk", [each(0, 479, 481)])])
  expect of(grid, grid.jobs[0]) is none
  expect level_of(niosh, [(94, 0), (none, 480)]) is none
}

test "a level is the formula's, rounded up, and is above the limit just when the job is over" (
  criteria: Criteria,
  first: Level,
  others: [(Level?, u8); 5],
) {
  var tasks: List<(Level?, Minutes)> = [(first, 1)]
  for (level, minutes) in others { tasks.push((level, minutes)) }

  (limit, halving) = (F64(criteria.limit.units) / 10.0, F64(criteria.exchange_rate.units) / 10.0)
  var share = 0.0
  for (level, minutes) in tasks {
    heard = F64(level?.units else continue) / 10.0
    share += F64(minutes) / 480.0 * F64(2).pow((heard - limit) / halving)
  }

  grid = day_of(criteria, tasks)
  found = of(grid, grid.jobs[0]) else panic("a task is measured")
  expect -1e-9 <= F64(found.units) / 10.0 - (limit + halving * share.log2()) <= 0.1 + 1e-9
  expect (found > criteria.limit) == (dose.verdict(dose.of(grid, grid.jobs[0])) is :over)
}
