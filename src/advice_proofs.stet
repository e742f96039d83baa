// Shows that the savings which advice works out from a task or two are those of the whole dose.
part of advice

// What a minute at a station adds, or 0 if it's unmeasured.
spec fn station_intensity(grid: Sheet, station: Int) -> Int {
  level = grid.stations.get(station)?.level else return 0
  grid.criteria.intensity(level)
}

spec fn is_useful_quieting(grid: Sheet, job: Size, found: Suggestion) -> Bool {
  :quiet(quieted) = found.change else return false
  level = grid.stations.get(quieted.station)?.level else return false
  quieter = Level.of(level - quieted.cut) else return false
  job < grid.jobs.size
    and found.change.fits(grid)
    and found.saving > 0
    and found.saving
      == (grid.criteria.intensity(level) - grid.criteria.intensity(quieter))
        * grid.jobs[job].minutes[quieted.station]
}

spec fn is_safe_swap(grid: Sheet, job: Size, found: Suggestion) -> Bool {
  :swap(trade) = found.change else return false
  found.change.fits(grid)
    and trade.job == job
    and grid.stations[trade.station].level is not none
    and grid.stations[trade.other_station].level is not none
    and found.saving > 0
    and found.saving
      == (station_intensity(grid, trade.station) - station_intensity(grid, trade.other_station))
        * trade.minutes
    and is_measured_at(grid, trade.other_job)
    and exposure_at(grid, trade.other_job) + found.saving <= full_dose
}

proof fn quieting_is_good(grid: Sheet, job: Size, found: Suggestion) {
  require is_useful_quieting(grid, job, found)
  claim is_good_advice(grid, job, found)

  if found.change is :quiet(quieted) {
    prove every after: Sheet {
      every other in 0..grid.jobs.size {
        if found.change.turns(grid, after) {
          is_measured_at(after, other) == is_measured_at(grid, other)
            and exposure_at(after, other)
              == exposure_at(grid, other)
                - (
                  station_intensity(grid, quieted.station)
                    - station_intensity(after, quieted.station)
                ) * grid.jobs[other].minutes[quieted.station]
        }
      }
    } by {
      effect_of_quieting(grid, after, quieted, other)
    }
  }
}

proof fn effect_of_quieting(before: Sheet, after: Sheet, quieted: Quieting, job: Int) {
  require 0 <= job < before.jobs.size, quieted.station < before.stations.size
  require Change.quiet(quieted).turns(before, after)
  claim is_measured_at(after, job) == is_measured_at(before, job)
  claim exposure_at(after, job)
    == exposure_at(before, job)
      - (station_intensity(before, quieted.station) - station_intensity(after, quieted.station))
        * before.jobs[job].minutes[quieted.station]

  sum_differs_at(
    range_list(0, before.stations.size),
    quieted.station,
    at => dose.task_exposure(before, before.jobs[job], at),
    at => dose.task_exposure(after, after.jobs[job], at),
  )
}

proof fn swap_is_good(grid: Sheet, job: Size, found: Suggestion) {
  require is_safe_swap(grid, job, found)
  claim is_good_advice(grid, job, found)

  if found.change is :swap(trade) {
    prove every after: Sheet {
      every other in 0..grid.jobs.size {
        if found.change.turns(grid, after) {
          is_measured_at(after, other) == is_measured_at(grid, other)
            and exposure_at(after, other)
              == exposure_at(grid, other)
                + exposure_gained(grid, trade, other, trade.station)
                + exposure_gained(grid, trade, other, trade.other_station)
        }
      }
    } by {
      effect_of_swap(grid, after, trade, other)
    }
  }
}

spec fn exposure_gained(grid: Sheet, trade: Swap, job: Int, station: Int) -> Int {
  Change.swap(trade).minutes_gained(job, station) * station_intensity(grid, station)
}

proof fn effect_of_swap(before: Sheet, after: Sheet, trade: Swap, job: Int) {
  require 0 <= job < before.jobs.size, Change.swap(trade).is_about(before)
  require before.stations[trade.station].level is not none,
    before.stations[trade.other_station].level is not none
  require Change.swap(trade).turns(before, after)
  claim is_measured_at(after, job) == is_measured_at(before, job)
  claim exposure_at(after, job)
    == exposure_at(before, job)
      + exposure_gained(before, trade, job, trade.station)
      + exposure_gained(before, trade, job, trade.other_station)

  spec stations = range_list(0, before.stations.size)
  prove every at in stations {
    dose.task_exposure(after, after.jobs[job], at)
      == dose.task_exposure(before, before.jobs[job], at) + exposure_gained(before, trade, job, at)
  }

  sum_differs_at(
    stations,
    trade.station,
    at => dose.task_exposure(before, before.jobs[job], at),
    at => if at == trade.station {
      dose.task_exposure(after, after.jobs[job], at)
    } else {
      dose.task_exposure(before, before.jobs[job], at)
    },
  )
  sum_differs_at(
    stations,
    trade.other_station,
    at => if at == trade.station {
      dose.task_exposure(after, after.jobs[job], at)
    } else {
      dose.task_exposure(before, before.jobs[job], at)
    },
    at => dose.task_exposure(after, after.jobs[job], at),
  )
}
