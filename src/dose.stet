// Adds up a job's exposure, and decides whether it's within the limit.
import ./sheet { Job, Sheet }
import ./sound { Exposure, full_dose }

// `exposure` covers the measured stations, so it's only a lower bound if `has_unmeasured_task`.
// `largest` is the first station that adds the most, or none if no measured station adds anything.
pub data Dose { exposure: Exposure, has_unmeasured_task: Bool, largest: Size? }

pub type Verdict = within | over | unmeasured | unbalanced

// What one of a job's tasks adds, in the spec's words.
pub spec fn task_exposure(grid: Sheet, job: Job, station: Int) -> Int {
  level = grid.stations[station].level else return 0
  job.minutes[station] * grid.criteria.intensity(level)
}

// What the task counts for when the largest is picked.
spec fn task_weight(grid: Sheet, job: Job, station: Int) -> Int {
  level = grid.stations[station].level else return 0
  job.minutes[station] * grid.criteria.weight(level)
}

pub spec fn total_exposure(grid: Sheet, job: Job) -> Int {
  range_list(0, grid.stations.size).sum(station => task_exposure(grid, job, station))
}

pub spec fn is_fully_measured(grid: Sheet, job: Job) -> Bool {
  every station in 0..grid.stations.size {
    job.minutes[station] == 0 or grid.stations[station].level is not none
  }
}

// Returns the job's dose, or none if its minutes don't add up to its shift.
pub fn of(grid: Sheet, job: Job) -> Dose? {
  require job.minutes.size == grid.stations.size
  claim (result is not none) == (job.minutes.sum() == job.shift)
  claim if result is some(dose) {
    dose.exposure == total_exposure(grid, job)
      and dose.has_unmeasured_task == not is_fully_measured(grid, job)
  }

  claim if result is some(dose) {
    every station in 0..grid.stations.size {
      task_weight(grid, job, station) <= largest_weight(grid, job, dose.largest)
    }
  }

  // The largest contributor adds something, and more than any station before it.
  claim if result?.largest is some(largest) {
    largest < grid.stations.size
      and task_exposure(grid, job, largest) > 0
      and every station in 0..largest {
        task_weight(grid, job, station) < task_weight(grid, job, largest)
      }
  }

  if job.minutes_left() != 0 { return none }

  var dose = Dose { exposure: 0, has_unmeasured_task: false, largest: none }, most: i128 = 0
  for station, minutes in job.minutes {
    // Both cover the stations so far.
    invariant dose.exposure == range_list(0, station).sum(at => task_exposure(grid, job, at))
    invariant most == largest_weight(grid, job, dose.largest)

    if minutes == 0 { continue }
    level = grid.stations[station].level else {
      dose.has_unmeasured_task = true
      continue
    }

    dose.exposure += grid.criteria.intensity(level) * minutes
    weight = grid.criteria.weight(level) * minutes
    if weight > most { (most, dose.largest) = (weight, station) }
  }

  dose
}

spec fn largest_weight(grid: Sheet, job: Job, largest: Size?) -> Int {
  if largest is some(station) and station < grid.stations.size {
    task_weight(grid, job, station)
  } else {
    0
  }
}

// A job whose measured tasks alone pass the limit is over it, whatever the others turn out to be.
pub fn verdict(dose: Dose?) -> Verdict {
  known = dose else return :unbalanced
  if known.exposure > full_dose { return :over }
  if known.has_unmeasured_task { :unmeasured } else { :within }
}

// A job is within the limit just when its minutes add up, all of its tasks are measured, and they
// come to no more than a full dose.
pub proof fn what_within_means(grid: Sheet, job: Job) {
  require job.minutes.size == grid.stations.size

  claim (verdict(of(grid, job)) is :within)
    == (job.minutes.sum() == job.shift
      and is_fully_measured(grid, job)
      and total_exposure(grid, job) <= full_dose)
}

// A task ties with one that's some doublings quieter and as many doublings longer. Whichever of
// them comes second is never named.
pub proof fn a_tie_goes_to_the_first(
  grid: Sheet,
  job: Job,
  loud: Size,
  long: Size,
  doublings: Size,
) {
  require job.minutes.size == grid.stations.size, loud != long, max(loud, long) < grid.stations.size
  require grid.stations[loud].level is some(louder)
    and grid.stations[long].level is some(quieter)
    and louder.units == quieter.units + doublings * grid.criteria.exchange_rate.units
  require job.minutes[long] == job.minutes[loud] * (1 << doublings)

  claim of(grid, job)?.largest != max(loud, long)

  if grid.stations[loud].level is some(louder) and grid.stations[long].level is some(quieter) {
    sound.weights_double_exactly(grid.criteria, louder, quieter, doublings)
  }

  // They weigh the same, and the largest outweighs every task before it.
  prove task_weight(grid, job, loud) == task_weight(grid, job, long)
}

// The harm of averaging: no amount of quiet time makes up for one task that's too loud by itself.
pub proof fn quiet_time_never_hides_a_loud_task(grid: Sheet, job: Job, station: Size) {
  require job.minutes.size == grid.stations.size, station < grid.stations.size
  require task_exposure(grid, job, station) > full_dose

  claim verdict(of(grid, job)) is not :within

  spec stations = range_list(0, grid.stations.size)
  prove task_exposure(grid, job, station) <= total_exposure(grid, job) by {
    sum_without(stations, station, at => task_exposure(grid, job, at))
  }
}
