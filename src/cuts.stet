// Chooses how far a plan quiets each station, by the rule in the README.
part cuts_proofs

import ./sheet { Job, Sheet, Station }
import ./sound { Decibels, Exposure, Level, full_dose }

// What a plan supposes that a station can lose, if that's blank.
const blank_can_lose: Level = 10

// What one of a job's tasks adds after a cut at its station.
pub spec fn task_with(grid: Sheet, job: Int, station: Int, cut: Level) -> Int {
  level = grid.stations.get(station)?.level else return 0
  quieter = Level.of(level - cut) else return 0
  row = grid.jobs.get(job) else return 0
  (row.minutes.get(station) else 0) * grid.criteria.intensity(quieter)
}

// What a job's measured tasks add up to, with a cut for each station.
pub spec fn exposure_with(grid: Sheet, job: Int, cuts: [Level]) -> Int {
  range_list(0, grid.stations.size).sum(at => task_with(grid, job, at, cuts.get(at) else 0))
}

// A station that's cut is measured, stays at 0 dB(A) or more, and loses no more in all than it can,
// or than 10 dB if that's blank.
pub spec fn is_allowed(measured: Station, changed: Station, cut: Level) -> Bool {
  cut == 0
    or (measured.level is some(first)
      and changed.level is some(level)
      and cut <= level
      and first.units - level.units + cut.units <= (measured.can_lose?.units else 100))
}

pub spec fn are_allowed(measured: Sheet, changed: Sheet, cuts: [Level]) -> Bool {
  measured.stations.size == changed.stations.size == cuts.size
    and every at, cut in cuts { is_allowed(measured.stations[at], changed.stations[at], cut) }
}

// Whether there's no cut at this station, or 0.1 dB less of it would put another job over.
spec fn is_least(grid: Sheet, cuts: [Level], station: Int) -> Bool {
  cut = cuts.get(station) else return true
  less = Level.of(cut - 0.1) else return true
  any job in 0..grid.jobs.size {
    exposure_with(grid, job, cuts)
      <= full_dose
      < exposure_with(grid, job, cuts.with_item_at(station, less))
  }
}

// Whether a job that's still over works at the station, and as that was measured, it's above the
// limit or that job's whole shift there would be over.
spec fn is_kept_whole(measured: Sheet, changed: Sheet, cuts: [Level], station: Int) -> Bool {
  measured.stations.get(station)?.level is some(level) and any at, job in changed.jobs {
    (job.minutes.get(station) else 0) > 0
      and exposure_with(changed, at, cuts) > full_dose
      and (level > measured.criteria.limit
        or job.shift * measured.criteria.intensity(level) > full_dose)
  }
}

// Returns all that a plan may take off a station, where `changed` is `measured` with the changes.
fn allowance(measured: Station, changed: Station) -> Level {
  claim every cut: Level { is_allowed(measured, changed, cut) == (cut <= result) }

  (some(first), some(level)) = (measured.level, changed.level) else return 0
  left = (measured.can_lose else blank_can_lose) - (first - level)

  // By hand, a blank can already have lost more than a plan would take.
  if left < 0 { 0 } else if left > level { level } else { Level(left) }
}

// Returns the stations in the order that a plan lists them, which is the opposite of the order in
// which it spares them. The sort is stable, so of equal levels the earlier comes first.
pub fn loudest_first(grid: Sheet) -> List<Size> {
  claim every station in result { station < grid.stations.size }
  claim every station in 0..grid.stations.size {
    any listed in result { listed == station }
  }

  claim result.all_distinct(station => station)

  stations = List.filled_by(grid.stations.size, station => Size(station))
  stations.sorted_by(station => -(grid.stations[station].level else 0).units)
}

// Returns each station's cut, which may be 0.
pub fn choose(measured: Sheet, changed: Sheet) -> List<Level> {
  require measured.stations.size == changed.stations.size
  claim are_allowed(measured, changed, result)

  // No job is left over that any allowed cuts would bring within the limit.
  claim every other: List<Level> {
    every job in 0..changed.jobs.size {
      if are_allowed(measured, changed, other) and exposure_with(changed, job, other) <= full_dose {
        exposure_with(changed, job, result) <= full_dose
      }
    }
  }

  claim every station in 0..result.size {
    is_kept_whole(measured, changed, result, station) or is_least(changed, result, station)
  }

  // A job that's out of reach gets all the help that's allowed at those stations.
  claim every station in 0..result.size {
    every cut: Level {
      if is_kept_whole(measured, changed, result, station)
          and is_allowed(measured.stations[station], changed.stations[station], cut) {
        cut <= result[station]
      }
    }
  }

  allowances = List.filled_by(changed.stations.size, station => {
    allowance(measured.stations[station], changed.stations[station])
  })

  prove are_allowed(measured, changed, allowances) and stays_audible(changed, allowances)

  var draft = Draft(changed, allowances)
  quietest_first = loudest_first(changed).reversed()
  others = quietest_first.filter(station => not draft.keeps_whole_cut(measured, changed, station))

  // The others are just the stations that step 2 doesn't keep whole.
  prove every station in others { not is_kept_whole(measured, changed, allowances, station) }
  prove every station in quietest_first {
    is_kept_whole(measured, changed, allowances, station) or others.has(station)
  }

  prove every station in 0..allowances.size {
    is_kept_whole(measured, changed, allowances, station) or others.has(station)
  }

  for station in others {
    // Both passes only trim the others' cuts, and never put a further job over.
    invariant has_exposures(changed, draft.cuts, draft.exposures)
    invariant is_trimmed(changed, allowances, draft.cuts)
    invariant only_differs_at(others, allowances, draft.cuts)

    if draft.can_make_do(changed, station, 0) { draft.set_cut(changed, station, 0) }
  }

  for done, station in others {
    invariant has_exposures(changed, draft.cuts, draft.exposures)
    invariant is_trimmed(changed, allowances, draft.cuts)
    invariant only_differs_at(others, allowances, draft.cuts)
    invariant every at in 0..done { is_least(changed, draft.cuts, others[at]) }

    spec before = draft.cuts
    draft.set_cut(changed, station, draft.least_cut(changed, station))
    proof the_least_is_least(changed, before, station, draft.cuts[station])
    prove every at in 0..done {
      if others[at] != station { is_least(changed, draft.cuts, others[at]) }
    } by {
      stays_least(changed, before, draft.cuts, others[at])
    }
  }

  proof smaller_cuts_never_help(changed, allowances, draft.cuts)
  prove every other: List<Level> {
    if are_allowed(measured, changed, other) { is_no_worse(changed, allowances, other) }
  } by {
    smaller_cuts_never_help(changed, allowances, other)
  }

  draft.cuts
}

// Each station's cut so far, and each job's exposure from its measured tasks with those cuts.
data Draft { cuts: List<Level>, exposures: List<Exposure> }

fn Draft.new(grid: Sheet, cuts: [Level]) -> Draft {
  proved require stays_audible(grid, cuts)
  claim result.cuts == cuts and has_exposures(grid, result.cuts, result.exposures)

  intensities = List.filled_by(cuts.size, station => intensity_after(grid, station, cuts[station]))
  exposures = grid.jobs.map(job => add_up(job, intensities))
  prove every job in 0..grid.jobs.size { exposures[job] == exposure_with(grid, job, cuts) } by {
    sum_same(
      range_list(0, grid.stations.size),
      at => intensities[at] * grid.jobs[job].minutes[at],
      at => task_with(grid, job, at, cuts.get(at) else 0),
    )
  }

  Draft { cuts: copy cuts, exposures }
}

// What a minute at a station adds after a cut, or 0 if it's unmeasured.
fn intensity_after(grid: Sheet, station: Size, cut: Level) -> Exposure {
  level = grid.stations[station].level else return 0
  grid.criteria.intensity(Level(level - cut))
}

fn add_up(job: Job, intensities: [Exposure]) -> Exposure {
  require intensities.size == job.minutes.size
  claim result == range_list(0, job.minutes.size).sum(at => intensities[at] * job.minutes[at])

  var exposure: Exposure = 0
  for station, minutes in job.minutes { exposure += intensities[station] * minutes }
  exposure
}

// Step 2, which is asked while every station still has its whole cut.
fn Draft.keeps_whole_cut(self, measured: Sheet, changed: Sheet, station: Size) -> Bool {
  proved require has_exposures(changed, @cuts, @exposures)
  proved require station < measured.stations.size == changed.stations.size
  claim never panics
  claim result == is_kept_whole(measured, changed, @cuts, station)

  level = measured.stations[station].level else return false
  is_above_limit = level > measured.criteria.limit
  intensity = measured.criteria.intensity(level)
  for job, exposure in @exposures {
    row = changed.jobs[job]
    if exposure <= full_dose or row.minutes[station] == 0 { continue }
    if is_above_limit or intensity * row.shift > full_dose { return true }
  }

  false
}

// How much more a minute at the station would add with this cut in place of the one that it has.
fn Draft.rise(self, grid: Sheet, station: Size, cut: Level) -> Exposure {
  intensity_after(grid, station, cut) - intensity_after(grid, station, @cuts[station])
}

// Whether this cut would put no further job over.
fn Draft.can_make_do(self, grid: Sheet, station: Size, cut: Level) -> Bool {
  proved require has_exposures(grid, @cuts, @exposures) and station < @cuts.size
  claim result == makes_do(grid, @cuts, station, cut)

  proof effect_of_one_cut(grid, @cuts, station, cut)
  rise = @rise(grid, station, cut)
  for job, exposure in @exposures {
    if exposure <= full_dose < exposure + rise * grid.jobs[job].minutes[station] { return false }
  }

  true
}

// Halves the range until it's one step wide. The station's present cut always makes do.
fn Draft.least_cut(self, grid: Sheet, station: Size) -> Level {
  proved require has_exposures(grid, @cuts, @exposures) and station < @cuts.size
  claim result <= @cuts[station] and makes_do(grid, @cuts, station, result)
  claim if Level.of(result - 0.1) is some(less) { not makes_do(grid, @cuts, station, less) }

  var too_small = -1, enough = @cuts[station]
  while too_small + 1 < enough.units {
    // One end of the range makes do, and the other doesn't.
    invariant makes_do(grid, @cuts, station, enough)
      and (too_small < 0 or not makes_do(grid, @cuts, station, Level(Decibels.units(too_small))))

    middle = Level(Decibels.units((too_small + enough.units) / 2))
    if @can_make_do(grid, station, middle) { enough = middle } else { too_small = middle.units }
  }

  enough
}

fn Draft.set_cut(edit self, grid: Sheet, station: Size, cut: Level) {
  proved require has_exposures(grid, @cuts, @exposures) and station < @cuts.size
  claim @cuts == (old @cuts).with_item_at(station, cut) and has_exposures(grid, @cuts, @exposures)

  proof effect_of_one_cut(grid, @cuts, station, cut)
  rise = @rise(grid, station, cut)
  for job, row in grid.jobs { @exposures[job] += rise * row.minutes[station] }
  @cuts[station] = cut
}
