// Finds the steady level that would give a job's dose in eight hours. That's the lowest limit which
// the job would be within, so it's rounded up, and always agrees with the job's verdict.
//
// A logarithm of the dose won't do, since far below the limit a dose has too few digits left.
part daily_level_proofs

import ./dose
import ./sheet { Job, Sheet }
import ./sound { Decibels, Exposure, Level, full_dose, max_excess }

// At any exchange rate, a minute at 0 dB(A) is over the first, and a day at 160 is within the last.
const lowest: Decibels = -90
const highest: Decibels = 180

pub type DailyLevel = Decibels where lowest <= it <= highest

// What one of a job's tasks would add, if the limit were this. All that matters is whether their
// sum passes a full dose, so a task that's more than 110 dB above the limit counts as just that
// loud.
spec fn task_against(grid: Sheet, job: Job, station: Int, limit: DailyLevel) -> Int {
  level = grid.stations[station].level else return 0
  excess = min(level.units - limit.units, max_excess)
  job.minutes[station] * sound.intensity_at(excess, grid.criteria.exchange_rate)
}

spec fn exposure_against(grid: Sheet, job: Job, limit: DailyLevel) -> Int {
  range_list(0, grid.stations.size).sum(station => task_against(grid, job, station, limit))
}

// Returns the daily level of the job's measured tasks, or none if it has no dose or one of nothing.
pub fn of(grid: Sheet, job: Job) -> DailyLevel? {
  require job.minutes.size == grid.stations.size
  claim (result is not none)
    == (job.minutes.sum() == job.shift and dose.total_exposure(grid, job) > 0)

  // The job would be within this limit, and over one that's 0.1 dB lower.
  claim if result is some(level) {
    level > lowest
      and exposure_against(grid, job, level) <= full_dose
      and exposure_against(grid, job, level - 0.1) > full_dose
  }

  known = try dose.of(grid, job)
  if known.exposure == 0 { return none }

  proof any_sound_is_over_the_lowest(grid, job)
  proof any_day_is_within_the_highest(grid, job)
  var over: DailyLevel = lowest, within: DailyLevel = highest
  while within - over > 0.1 {
    // The answer is above one of these, and no higher than the other.
    invariant exposure_against(grid, job, within) <= full_dose < exposure_against(grid, job, over)

    middle: DailyLevel = Decibels.units((over.units + within.units).floor_div(2))
    if is_within(grid, job, middle) { within = middle } else { over = middle }
  }

  within
}

// Whether the job's measured tasks would be a full dose or less, if this were the limit.
fn is_within(grid: Sheet, job: Job, limit: DailyLevel) -> Bool {
  require job.minutes.size == grid.stations.size
  claim result == (exposure_against(grid, job, limit) <= full_dose)

  var exposure: Exposure = 0
  for station, minutes in job.minutes {
    invariant exposure == range_list(0, station).sum(at => task_against(grid, job, at, limit))

    if minutes == 0 { continue }
    level = grid.stations[station].level else continue
    excess = level.units - limit.units

    // A minute of that is several doses by itself.
    if excess > max_excess {
      proof one_loud_task_is_enough(grid, job, station, limit)
      return false
    }

    exposure += sound.intensity_at(excess, grid.criteria.exchange_rate) * minutes
  }

  exposure <= full_dose
}

// Set beside the limit, a level never makes a job that's over look within it, or the reverse.
pub proof fn agrees_with_the_verdict(grid: Sheet, job: Job) {
  require job.minutes.size == grid.stations.size

  claim (dose.verdict(dose.of(grid, job)) is :over)
    == (of(grid, job) is some(level) and level > grid.criteria.limit)

  spec limit = grid.criteria.limit
  sum_same(
    range_list(0, grid.stations.size),
    at => task_against(grid, job, at, limit),
    at => dose.task_exposure(grid, job, at),
  )

  if of(grid, job) is some(level) {
    if level > limit {
      a_higher_limit_never_hurts(grid, job, limit, level - 0.1)
    } else {
      a_higher_limit_never_hurts(grid, job, level, limit)
    }
  }
}

pub proof fn eight_hours_read_as_the_station(grid: Sheet, job: Job, station: Size, level: Level) {
  require job.minutes.size == grid.stations.size, station < grid.stations.size
  require grid.stations[station].level == level, job.shift == 480
  require every at, minutes in job.minutes {
    minutes == if at == station { 480 } else { 0 }
  }

  claim of(grid, job)?.units == level.units

  spec stations = range_list(0, grid.stations.size)
  sound.the_limit_is_exact(grid.criteria.exchange_rate)
  sum_differs_at(stations, station, _ => 0, at => job.minutes[at])
  sum_differs_at(stations, station, _ => 0, at => dose.task_exposure(grid, job, at))
  sum_differs_at(stations, station, _ => 0, at => task_against(grid, job, at, level))
  sum_differs_at(stations, station, _ => 0, at => task_against(grid, job, at, level - 0.1))

  if of(grid, job) is some(found) {
    if found > level { a_higher_limit_never_hurts(grid, job, level, found - 0.1) }
    if found < level { a_higher_limit_never_hurts(grid, job, found, level - 0.1) }
  }
}
