// Finds the changes that would reduce a job's dose most.
part advice_proofs

import ./change { Change, Cut, Quieting, Swap, SwapMinutes }
import ./dose
import ./sheet { Job, Minutes, Sheet }
import ./sound { Exposure, Intensity, Level, full_dose }

// `saving` is how much less exposure the job would have.
pub data Suggestion { change: Change, saving: Exposure }

// Time that a job spends at a measured station.
data Task { station: Size, minutes: Minutes, level: Level, intensity: Intensity, is_kept: Bool }

// A suggestion can be tried, takes just its saving off the job's dose, and harms nobody.
spec fn is_good_advice(grid: Sheet, job: Size, found: Suggestion) -> Bool {
  opaque
  found.saving > 0 and found.change.fits(grid) and every after: Sheet {
    if found.change.turns(grid, after) {
      exposure_at(after, job) == exposure_at(grid, job) - found.saving
        and every other in 0..grid.jobs.size { is_unharmed(grid, after, other) }
    }
  }
}

// A job gets no new unmeasured task, and more noise only if it's then known to be within the limit.
spec fn is_unharmed(before: Sheet, after: Sheet, job: Int) -> Bool {
  is_measured_at(after, job) == is_measured_at(before, job)
    and (exposure_at(after, job) <= exposure_at(before, job)
      or (exposure_at(after, job) <= full_dose and is_measured_at(after, job)))
}

spec fn has_every_quieting(grid: Sheet, job: Job, cut: Cut, listed: [Suggestion]) -> Bool {
  every station in 0..grid.stations.size {
    if quieting_would_help(grid, job, station, cut) {
      any found in listed {
        found.change is :quiet(quieting) and quieting.station == station
      }
    }
  }
}

spec fn quieting_would_help(grid: Sheet, job: Job, station: Int, cut: Cut) -> Bool {
  level = grid.stations.get(station)?.level else return false
  quieter = Level.of(level - usable_cut(grid, station, cut)) else return false
  (job.minutes.get(station) else 0) > 0
    and grid.criteria.intensity(quieter) < grid.criteria.intensity(level)
}

// The cut that was set, or what the station has left if that's less.
spec fn usable_cut(grid: Sheet, station: Int, cut: Cut) -> Level {
  if grid.stations.get(station)?.can_lose is some(left) and left < cut { left } else { cut }
}

spec fn exposure_at(grid: Sheet, job: Int) -> Int {
  if 0 <= job < grid.jobs.size { dose.total_exposure(grid, grid.jobs[job]) } else { 0 }
}

spec fn is_measured_at(grid: Sheet, job: Int) -> Bool {
  0 <= job < grid.jobs.size and dose.is_fully_measured(grid, grid.jobs[job])
}

// Returns the quieting of each of the job's stations by up to `cut`, and its best swap with each
// colleague, with the largest saving first. A job that has no dose gets none.
pub fn for_job(grid: Sheet, job: Size, cut: Cut) -> List<Suggestion> {
  claim every at in 1..result.size { result[at - 1].saving >= result[at].saving }
  claim every found in result { is_good_advice(grid, job, found) }
  claim every found in result {
    if found.change is :quiet(quieting) { quieting.cut == usable_cut(grid, quieting.station, cut) }
  }

  // No station is left out if quieting it would help.
  claim if grid.jobs[job].minutes_left() == 0 {
    has_every_quieting(grid, grid.jobs[job], cut, result)
  }

  own = dose.of(grid, grid.jobs[job]) else return []
  tasks = measured_tasks(grid, grid.jobs[job])
  var found = tasks.filter_map(task => quieting(grid, task, cut))
  prove every each_found in found { is_good_advice(grid, job, each_found) } by {
    quieting_is_good(grid, job, each_found)
  }

  for colleague in 0..grid.jobs.size {
    invariant has_every_quieting(grid, grid.jobs[job], cut, found)

    if colleague != job and best_swap(grid, job, own.exposure, tasks, colleague) is some(best) {
      proof swap_is_good(grid, job, best)
      found.push(best)
    }
  }

  found.sort_by(suggestion => -suggestion.saving)
  found
}

spec fn is_task_of(grid: Sheet, job: Job, task: Task) -> Bool {
  task.station < min(grid.stations.size, job.minutes.size)
    and 0 < task.minutes == job.minutes[task.station]
    and grid.stations[task.station].level == task.level
    and grid.stations[task.station].is_kept == task.is_kept
    and task.intensity == grid.criteria.intensity(task.level)
}

fn measured_tasks(grid: Sheet, job: Job) -> List<Task> {
  claim every task in result { is_task_of(grid, job, task) }
  claim every station, minutes in job.minutes {
    if minutes > 0 and grid.stations.get(station)?.level is not none {
      any task in result { task.station == station }
    }
  }

  var tasks = List<Task>()
  for station, minutes in job.minutes {
    if minutes > 0 and grid.stations[station].level is some(level) {
      (intensity, is_kept) = (grid.criteria.intensity(level), grid.stations[station].is_kept)
      tasks.push(Task { station, minutes, level, intensity, is_kept })
    }
  }

  tasks
}

fn quieting(grid: Sheet, task: Task, wanted: Cut) -> Suggestion? {
  cut = try Cut.of(min(grid.stations[task.station].can_lose else wanted, wanted))
  quieter = try Level.of(task.level - cut)
  saving = (task.intensity - grid.criteria.intensity(quieter)) * task.minutes
  if saving <= 0 { return none }
  Suggestion { change: :quiet(Quieting { station: task.station, cut }), saving }
}

// Only a colleague who is known to be within the limit is asked to take on more noise.
fn best_swap(grid: Sheet, job: Size, own: Exposure, tasks: [Task], colleague: Size) -> Suggestion? {
  proved require job < grid.jobs.size and grid.jobs[job].minutes.sum() == grid.jobs[job].shift
  proved require every task in tasks { is_task_of(grid, grid.jobs[job], task) }
  claim if result is some(found) { found.change is :swap(_) and is_safe_swap(grid, job, found) }

  theirs = try dose.of(grid, grid.jobs[colleague])
  if dose.verdict(theirs) is not :within or theirs.exposure >= own { return none }

  var best: Suggestion? = none
  for taken in measured_tasks(grid, grid.jobs[colleague]) {
    if taken.is_kept { continue }
    for given in tasks {
      per_minute = given.intensity - taken.intensity
      available = min(given.minutes, taken.minutes)

      // Most pairs couldn't win even if all of their minutes were swapped, and dividing is slow.
      if per_minute * available <= (best?.saving else 0) or given.is_kept { continue }

      minutes = minutes_to_swap(own, theirs.exposure, per_minute, available)
      saving = per_minute * minutes
      if saving <= (best?.saving else 0) { continue }

      trade = Swap {
        job,
        station: given.station,
        other_job: colleague,
        other_station: taken.station,
        minutes: SwapMinutes(minutes),
      }

      best = Suggestion { change: :swap(trade), saving }
    }
  }

  best
}

// Returns the minutes that best even out two doses, where each minute moves `per_minute` from `own`
// to `theirs`. It stops short of taking the colleague over the limit.
fn minutes_to_swap(
  own: Exposure,
  theirs: Exposure,
  per_minute: Exposure,
  available: Minutes,
) -> Minutes {
  require 0 <= theirs <= full_dose, theirs < own, per_minute > 0
  claim result <= available

  // The colleague stays within the limit, and below the dose that the swap was meant to relieve.
  claim theirs + result * per_minute <= full_dose
  claim theirs + result * per_minute < own

  evens_out = (own - theirs + per_minute - 1) / (2 * per_minute)
  fits = (full_dose - theirs) / per_minute
  Minutes(min(min(evens_out, fits), i128(available)))
}
