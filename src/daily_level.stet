// Finds the steady level that would give a job's dose in eight hours. That's the lowest limit which
// the job would be within, so it's rounded up, and always agrees with the job's verdict.
//
// A logarithm of the dose won't do, since far below the limit a dose has too few digits left.
import ./dose
import ./sheet { Job, Sheet }
import ./sound { Decibels, Exposure, full_dose, max_excess }

// At any exchange rate, a minute at 0 dB(A) is over the first, and a day at 160 is within the last.
const lowest: Decibels = -90
const highest: Decibels = 180

pub type DailyLevel = Decibels where lowest <= it <= highest

// Returns the daily level of the job's measured tasks, or none if it has no dose or one of nothing.
pub fn of(grid: Sheet, job: Job) -> DailyLevel? {
  require job.minutes.size == grid.stations.size

  known = try dose.of(grid, job)
  if known.exposure == 0 { return none }

  var over: DailyLevel = lowest, within: DailyLevel = highest
  while within - over > 0.1 {
    middle: DailyLevel = Decibels.units((over.units + within.units).floor_div(2))
    if is_within(grid, job, middle) { within = middle } else { over = middle }
  }

  within
}

// Whether the job's measured tasks would be a full dose or less, if this were the limit.
fn is_within(grid: Sheet, job: Job, limit: DailyLevel) -> Bool {
  require job.minutes.size == grid.stations.size

  var exposure: Exposure = 0
  for station, minutes in job.minutes {
    if minutes == 0 { continue }
    level = grid.stations[station].level else continue
    excess = level.units - limit.units

    // A minute of that is several doses by itself.
    if excess > max_excess { return false }
    exposure += sound.intensity_at(excess, grid.criteria.exchange_rate) * minutes
  }

  exposure <= full_dose
}
