// Finds the changes that would reduce a job's dose most.
import ./change { Change, Cut, Quieting, Swap, SwapMinutes }
import ./dose
import ./sheet { Job, Minutes, Sheet }
import ./sound { Exposure, Intensity, Level, full_dose }

// `saving` is how much less exposure the job would have.
pub data Suggestion { change: Change, saving: Exposure }

// Time that a job spends at a measured station.
data Task { station: Size, minutes: Minutes, level: Level, intensity: Intensity }

// Returns the quieting by `cut` of each of the job's stations, and its best swap with each
// colleague, with the largest saving first. A job that has no dose gets none.
pub fn for_job(grid: Sheet, job: Size, cut: Cut) -> List<Suggestion> {
  claim every at in 1..result.size { result[at - 1].saving >= result[at].saving }

  own = dose.of(grid, grid.jobs[job]) else return []
  tasks = measured_tasks(grid, grid.jobs[job])
  var found = tasks.filter_map(task => quieting(grid, task, cut))
  for colleague in 0..grid.jobs.size {
    if colleague != job and best_swap(grid, job, own.exposure, tasks, colleague) is some(best) {
      found.push(best)
    }
  }

  found.sort_by(suggestion => -suggestion.saving)
  found
}

fn measured_tasks(grid: Sheet, job: Job) -> List<Task> {
  var tasks = List<Task>()
  for station, minutes in job.minutes {
    if minutes > 0 and grid.stations[station].level is some(level) {
      tasks.push(Task { station, minutes, level, intensity: grid.criteria.intensity(level) })
    }
  }

  tasks
}

fn quieting(grid: Sheet, task: Task, cut: Cut) -> Suggestion? {
  quieter = try Level.of(task.level - cut)
  saving = (task.intensity - grid.criteria.intensity(quieter)) * task.minutes
  if saving == 0 { return none }
  Suggestion { change: :quiet(Quieting { station: task.station, cut }), saving }
}

// Only a colleague who is known to be within the limit is asked to take on more noise.
fn best_swap(grid: Sheet, job: Size, own: Exposure, tasks: [Task], colleague: Size) -> Suggestion? {
  theirs = try dose.of(grid, grid.jobs[colleague])
  if dose.verdict(theirs) is not :within or theirs.exposure >= own { return none }

  var best: Suggestion? = none
  for taken in measured_tasks(grid, grid.jobs[colleague]) {
    for given in tasks {
      per_minute = given.intensity - taken.intensity
      available = min(given.minutes, taken.minutes)

      // Most pairs couldn't win even if all of their minutes were swapped, and dividing is slow.
      if per_minute * available <= (best?.saving else 0) { continue }

      minutes = minutes_to_swap(own, theirs.exposure, per_minute, available)
      saving = per_minute * minutes
      if saving <= (best?.saving else 0) { continue }

      trade = Swap {
        job,
        station: given.station,
        other_job: colleague,
        other_station: taken.station,
        minutes: SwapMinutes(minutes),
      }

      best = Suggestion { change: :swap(trade), saving }
    }
  }

  best
}

// Returns the minutes that best even out two doses, where each minute moves `per_minute` from `own`
// to `theirs`. It stops short of taking the colleague over the limit.
fn minutes_to_swap(
  own: Exposure,
  theirs: Exposure,
  per_minute: Exposure,
  available: Minutes,
) -> Minutes {
  require 0 <= theirs <= full_dose, theirs < own, per_minute > 0
  claim result <= available

  // The colleague stays within the limit, and below the dose that the swap was meant to relieve.
  claim theirs + result * per_minute <= full_dose
  claim theirs + result * per_minute < own

  evens_out = (own - theirs + per_minute - 1) / (2 * per_minute)
  fits = (full_dose - theirs) / per_minute
  Minutes(min(min(evens_out, fits), i128(available)))
}
