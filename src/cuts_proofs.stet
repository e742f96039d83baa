// Shows what changing one station's cut does to the exposures, and to the other cuts.
part of cuts

spec fn has_exposures(grid: Sheet, cuts: [Level], exposures: [Exposure]) -> Bool {
  cuts.size == grid.stations.size
    and exposures.size == grid.jobs.size
    and every job in 0..grid.jobs.size { exposures[job] == exposure_with(grid, job, cuts) }
}

// Whether `smaller` only has smaller cuts than `cuts`, and puts no further job over.
spec fn is_trimmed(grid: Sheet, cuts: [Level], smaller: [Level]) -> Bool {
  smaller.size == cuts.size
    and every station in 0..cuts.size { smaller[station] <= cuts[station] }
    and every job in 0..grid.jobs.size {
      if exposure_with(grid, job, cuts) <= full_dose {
        exposure_with(grid, job, smaller) <= full_dose
      }
    }
}

spec fn only_differs_at(stations: [Size], cuts: [Level], other: [Level]) -> Bool {
  every at, cut in cuts { other.get(at) == cut or stations.has(at) }
}

// Whether this cut, in place of the station's, would put no further job over.
spec fn makes_do(grid: Sheet, cuts: [Level], station: Int, cut: Level) -> Bool {
  0 <= station < cuts.size and every job in 0..grid.jobs.size {
    if exposure_with(grid, job, cuts) <= full_dose {
      exposure_with(grid, job, cuts.with_item_at(station, cut)) <= full_dose
    }
  }
}

spec fn stays_audible(grid: Sheet, cuts: [Level]) -> Bool {
  cuts.size == grid.stations.size
    and every at, station in grid.stations { cuts[at].units <= (station.level?.units else 0) }
}

proof fn effect_of_one_cut(grid: Sheet, cuts: [Level], station: Int, cut: Level) {
  require 0 <= station < cuts.size == grid.stations.size
  claim every job in 0..grid.jobs.size {
    exposure_with(grid, job, cuts.with_item_at(station, cut))
      == exposure_with(grid, job, cuts) + extra(grid, job, station, cuts[station], cut)
  } by {
    sum_differs_at(
      range_list(0, grid.stations.size),
      station,
      at => task_with(grid, job, at, cuts.get(at) else 0),
      at => task_with(grid, job, at, cuts.with_item_at(station, cut).get(at) else 0),
    )
  }
}

spec fn extra(grid: Sheet, job: Int, station: Int, present: Level, cut: Level) -> Int {
  task_with(grid, job, station, cut) - task_with(grid, job, station, present)
}

spec fn is_no_worse(grid: Sheet, cuts: [Level], other: [Level]) -> Bool {
  every job in 0..grid.jobs.size {
    exposure_with(grid, job, cuts) <= exposure_with(grid, job, other)
  }
}

proof fn smaller_cuts_never_help(grid: Sheet, cuts: [Level], smaller: [Level]) {
  require stays_audible(grid, cuts), smaller.size == cuts.size
  require every station in 0..cuts.size { smaller[station] <= cuts[station] }
  claim is_no_worse(grid, cuts, smaller)

  // It holds for each task, and so for their sum.
  prove every job in 0..grid.jobs.size {
    exposure_with(grid, job, cuts) <= exposure_with(grid, job, smaller)
  } by {
    prove every at in 0..cuts.size {
      task_with(grid, job, at, cuts[at]) <= task_with(grid, job, at, smaller[at])
    } by {
      a_smaller_cut_never_helps(grid, job, at, cuts[at], smaller[at])
    }
  }
}

proof fn a_smaller_cut_never_helps(
  grid: Sheet,
  job: Int,
  station: Int,
  cut: Level,
  smaller: Level,
) {
  require 0 <= job < grid.jobs.size, 0 <= station < grid.stations.size
  require smaller <= cut, cut.units <= (grid.stations[station].level?.units else 0)
  claim task_with(grid, job, station, cut) <= task_with(grid, job, station, smaller)

  if grid.stations[station].level is some(level) {
    sound.louder_never_counts_for_less(grid.criteria, Level(level - cut), Level(level - smaller))
  }
}

proof fn the_least_is_least(grid: Sheet, cuts: [Level], station: Int, least: Level) {
  require makes_do(grid, cuts, station, least)
  require if Level.of(least - 0.1) is some(less) { not makes_do(grid, cuts, station, less) }
  claim is_least(grid, cuts.with_item_at(station, least), station)
}

// Trimming the others only leaves less room, so a cut that was the least still is.
proof fn stays_least(grid: Sheet, cuts: [Level], smaller: [Level], station: Int) {
  require stays_audible(grid, cuts), is_trimmed(grid, cuts, smaller), 0 <= station < cuts.size
  require smaller[station] == cuts[station], is_least(grid, cuts, station)
  claim is_least(grid, smaller, station)

  if Level.of(cuts[station] - 0.1) is some(less) {
    smaller_cuts_never_help(
      grid,
      cuts.with_item_at(station, less),
      smaller.with_item_at(station, less),
    )
  }
}
