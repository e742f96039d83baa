// Shows that the search for a daily level starts on both sides of it, and can't pass it by.
part of daily_level

proof fn one_loud_task_is_enough(grid: Sheet, job: Job, station: Size, limit: DailyLevel) {
  require job.minutes.size == grid.stations.size, station < grid.stations.size
  require job.minutes[station] > 0
  require grid.stations[station].level is some(level) and level.units - limit.units >= 900

  claim exposure_against(grid, job, limit) > full_dose

  prove task_against(grid, job, station, limit) > full_dose
}

proof fn any_sound_is_over_the_lowest(grid: Sheet, job: Job) {
  require job.minutes.size == grid.stations.size, dose.total_exposure(grid, job) > 0

  claim exposure_against(grid, job, lowest) > full_dose

  prove every at in 0..grid.stations.size {
    if dose.task_exposure(grid, job, at) > 0 { exposure_against(grid, job, lowest) > full_dose }
  } by {
    if dose.task_exposure(grid, job, at) > 0 { one_loud_task_is_enough(grid, job, at, lowest) }
  }
}

proof fn any_day_is_within_the_highest(grid: Sheet, job: Job) {
  require job.minutes.size == grid.stations.size, job.minutes.sum() == job.shift

  claim exposure_against(grid, job, highest) <= full_dose

  prove every at in 0..grid.stations.size {
    task_against(grid, job, at, highest) <= job.minutes[at] * (1 << 38)
  }

  spec stations = range_list(0, grid.stations.size)
  sum_scaled(stations, 1 << 38, at => job.minutes[at], at => job.minutes[at] * (1 << 38))
}

proof fn a_higher_limit_never_hurts(grid: Sheet, job: Job, low: DailyLevel, high: DailyLevel) {
  require job.minutes.size == grid.stations.size, low <= high

  claim exposure_against(grid, job, high) <= exposure_against(grid, job, low)

  prove every at in 0..grid.stations.size {
    task_against(grid, job, at, high) <= task_against(grid, job, at, low)
  } by {
    if grid.stations[at].level is some(level) {
      sound.intensity_rises(
        min(level.units - high.units, max_excess),
        min(level.units - low.units, max_excess),
        grid.criteria.exchange_rate,
      )
    }
  }
}
