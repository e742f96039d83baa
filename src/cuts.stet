// Chooses how far a plan quiets each station, by the rule in the README.
import ./sheet { Job, Sheet, Station }
import ./sound { Decibels, Exposure, Level, full_dose }

// What a plan supposes that a station can lose, if that's blank.
const blank_can_lose: Level = 10

// Returns all that a plan may take off a station, where `changed` is `measured` with the changes.
fn allowance(measured: Station, changed: Station) -> Level {
  (some(first), some(level)) = (measured.level, changed.level) else return 0
  left = (measured.can_lose else blank_can_lose) - (first - level)

  // By hand, a blank can already have lost more than a plan would take.
  if left < 0 { 0 } else if left > level { level } else { Level(left) }
}

// Returns the stations in the order that a plan lists them, which is the opposite of the order in
// which it spares them. The sort is stable, so of equal levels the earlier comes first.
pub fn loudest_first(grid: Sheet) -> List<Size> {
  stations = List.filled_by(grid.stations.size, station => Size(station))
  stations.sorted_by(station => -(grid.stations[station].level else 0).units)
}

// Returns each station's cut, which may be 0.
pub fn choose(measured: Sheet, changed: Sheet) -> List<Level> {
  allowances = List.filled_by(changed.stations.size, station => {
    allowance(measured.stations[station], changed.stations[station])
  })

  var draft = Draft(changed, allowances)
  others = loudest_first(changed).reversed().filter(station => {
    not (is_above_limit(measured, station) and draft.has_job_over_at(changed, station))
  })

  for station in others {
    if draft.can_make_do(changed, station, 0) { draft.set_cut(changed, station, 0) }
  }

  for station in others {
    draft.set_cut(changed, station, draft.least_cut(changed, station))
  }

  draft.cuts
}

fn is_above_limit(grid: Sheet, station: Size) -> Bool {
  grid.stations[station].level is some(level) and level > grid.criteria.limit
}

// Each station's cut so far, and each job's exposure from its measured tasks with those cuts.
data Draft { cuts: List<Level>, exposures: List<Exposure> }

fn Draft.new(grid: Sheet, take cuts: List<Level>) -> Draft {
  intensities = List.filled_by(cuts.size, station => intensity_after(grid, station, cuts[station]))
  Draft { cuts, exposures: grid.jobs.map(job => add_up(job, intensities)) }
}

// What a minute at a station adds after a cut, or 0 if it's unmeasured.
fn intensity_after(grid: Sheet, station: Size, cut: Level) -> Exposure {
  level = grid.stations[station].level else return 0
  grid.criteria.intensity(Level(level - cut))
}

fn add_up(job: Job, intensities: [Exposure]) -> Exposure {
  var exposure: Exposure = 0
  for station, minutes in job.minutes { exposure += intensities[station] * minutes }
  exposure
}

fn Draft.has_job_over_at(self, grid: Sheet, station: Size) -> Bool {
  for job, exposure in @exposures {
    if exposure > full_dose and grid.jobs[job].minutes[station] > 0 { return true }
  }

  false
}

// How much more a minute at the station would add with this cut in place of the one that it has.
fn Draft.rise(self, grid: Sheet, station: Size, cut: Level) -> Exposure {
  intensity_after(grid, station, cut) - intensity_after(grid, station, @cuts[station])
}

// Whether this cut would put no further job over.
fn Draft.can_make_do(self, grid: Sheet, station: Size, cut: Level) -> Bool {
  rise = @rise(grid, station, cut)
  for job, exposure in @exposures {
    if exposure <= full_dose < exposure + rise * grid.jobs[job].minutes[station] { return false }
  }

  true
}

// Halves the range until it's one step wide. The station's present cut always makes do.
fn Draft.least_cut(self, grid: Sheet, station: Size) -> Level {
  var too_small = -1, enough = @cuts[station]
  while too_small + 1 < enough.units {
    middle = Level(Decibels.units((too_small + enough.units) / 2))
    if @can_make_do(grid, station, middle) { enough = middle } else { too_small = middle.units }
  }

  enough
}

fn Draft.set_cut(edit self, grid: Sheet, station: Size, cut: Level) {
  rise = @rise(grid, station, cut)
  for job, row in grid.jobs { @exposures[job] += rise * row.minutes[station] }
  @cuts[station] = cut
}
