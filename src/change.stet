// The changes that can be tried on a sheet.
import json { Json }
import ./sheet { Job, Minutes, Name, Sheet, Station }
import ./sound { Level }

pub type Cut = Level where it > 0
pub type SwapMinutes = Minutes where it >= 1

pub data Quieting { station: Size, cut: Cut }

// `job` hands `minutes` at `station` to `other_job`, and takes as many of theirs at
// `other_station`.
pub data Swap {
  job: Size,
  station: Size,
  other_job: Size,
  other_station: Size,
  minutes: SwapMinutes,
} where job != other_job and station != other_station, "a swap needs two jobs and two stations"

pub type Change = quiet(Quieting) | swap(Swap)

pub Change is Json { tag = :member("type") }

// Why a change can't be made to a sheet.
pub type Misfit =
  | unmeasured(station: Size)
  | too_quiet(station: Size)
  | too_deep(station: Size, left: Level)
  | kept(station: Size)
  | unbalanced(job: Size)
  | too_few_minutes(job: Size, station: Size)

// Returns whether the sheet has every job and station that this names.
pub fn Change.is_about(self, grid: Sheet) -> Bool {
  match self {
    :quiet(quieting) => quieting.station < grid.stations.size
    :swap(trade) => max(trade.job, trade.other_job) < grid.jobs.size
      and max(trade.station, trade.other_station) < grid.stations.size
  }
}

pub spec fn Change.names_station(self, station: Int) -> Bool {
  match self {
    :quiet(quieting) => station == quieting.station
    :swap(trade) => station == trade.station or station == trade.other_station
  }
}

pub spec fn Change.names_job(self, job: Int) -> Bool {
  self is :swap(trade) and (job == trade.job or job == trade.other_job)
}

// A change as the user thinks of it, with names in place of positions.
pub spec type Meaning =
  | quiet(station: Name?, cut: Cut)
  | swap(job: Name?, station: Name?, other_job: Name?, other_station: Name?, minutes: Int)

pub spec fn Change.meaning(self, grid: Sheet) -> Meaning {
  match self {
    :quiet(quieting) => :quiet(grid.stations.get(quieting.station)?.name, quieting.cut)
    :swap(trade) => :swap(
      grid.jobs.get(trade.job)?.name,
      grid.stations.get(trade.station)?.name,
      grid.jobs.get(trade.other_job)?.name,
      grid.stations.get(trade.other_station)?.name,
      trade.minutes,
    )
  }
}

// The tenths of a decibel that this takes off a station's level.
pub spec fn Change.cut_at(self, station: Int) -> Int {
  if self is :quiet(quieting) and station == quieting.station { quieting.cut.units } else { 0 }
}

// The minutes that a job gains at a station, which are negative if it hands them over.
pub spec fn Change.minutes_gained(self, job: Int, station: Int) -> Int {
  :swap(trade) = self else return 0
  if not @names_job(job) or not @names_station(station) { return 0 }
  if (job == trade.job) == (station == trade.station) { -trade.minutes } else { trade.minutes }
}

// A station has to be measured, stay at 0 dB(A) or more and lose no more than it can. Each job in a
// swap has to add up and have the minutes that it hands over, at a station that isn't kept.
pub spec fn Change.fits(self, grid: Sheet) -> Bool {
  @is_about(grid) and match self {
    :quiet(quieting) => can_take(grid.stations[quieting.station], quieting.cut.units)
    :swap(trade) => not trade.touches_kept_station(grid)
      and can_give(grid.jobs[trade.job], trade.station, trade.minutes)
      and can_give(grid.jobs[trade.other_job], trade.other_station, trade.minutes)
  }
}

pub spec fn can_take(station: Station, tenths: Int) -> Bool {
  station.level is some(level)
    and tenths <= level.units
    and if station.can_lose is some(most) { tenths <= most.units }
}

// Whether the station's level, and what it can lose, have both gone down by this much.
pub spec fn has_lost(before: Station, after: Station, tenths: Int) -> Bool {
  (if before.level is some(level) { after.level?.units == level.units - tenths })
    and if before.can_lose is some(most) {
      after.can_lose?.units == most.units - tenths
    } else {
      after.can_lose is none
    }
}

pub spec fn Swap.touches_kept_station(self, grid: Sheet) -> Bool {
  grid.stations.get(@station)?.is_kept == true or grid.stations.get(@other_station)?.is_kept == true
}

spec fn can_give(job: Job, station: Int, minutes: Int) -> Bool {
  job.minutes.sum() == job.shift and minutes <= (job.minutes.get(station) else 0)
}

// Whether `after` is `before` with this change made, and no other.
pub spec fn Change.turns(self, before: Sheet, after: Sheet) -> Bool {
  is_same_factory(before, after)
    and every station in 0..before.stations.size {
      has_lost(before.stations[station], after.stations[station], @cut_at(station))
    }
    and every job in 0..before.jobs.size {
      every station in 0..before.stations.size {
        after.jobs[job].minutes[station]
          == before.jobs[job].minutes[station] + @minutes_gained(job, station)
      }
    }
}

// Whether two sheets differ only in their jobs' minutes and in how far stations are quieted.
pub spec fn is_same_factory(before: Sheet, after: Sheet) -> Bool {
  after.criteria == before.criteria
    and after.stations.size == before.stations.size
    and after.jobs.size == before.jobs.size
    and every at, station in before.stations {
      after.stations[at].name == station.name
        and (after.stations[at].level is none) == (station.level is none)
        and after.stations[at].is_kept == station.is_kept
    }
    and every at, job in before.jobs {
      after.jobs[at].name == job.name and after.jobs[at].shift == job.shift
    }
}

pub fn Change.apply(self, edit grid: Sheet) {
  require @is_about(grid)
  claim succeeds == @fits(old grid)
  claim if succeeds { @turns(old grid, grid) }
  claim if fails { identical(grid, old grid) }

  // Nobody works longer or shorter, and all of the factory's work still gets done.
  claim has_same_work(old grid, grid)

  match self {
    :quiet(quieting) => quieting.apply(edit grid)
    :swap(trade) => trade.apply(edit grid)
  }
}

// Whether each job and each station has as many minutes in all as it had.
pub spec fn has_same_work(before: Sheet, after: Sheet) -> Bool {
  after.jobs.size == before.jobs.size
    and every at, job in before.jobs { after.jobs[at].minutes.sum() == job.minutes.sum() }
    and every station in 0..before.stations.size {
      minutes_worked(after, station) == minutes_worked(before, station)
    }
}

spec fn minutes_worked(grid: Sheet, station: Int) -> Int {
  grid.jobs.sum(job => job.minutes.get(station) else 0)
}

fn Quieting.apply(self, edit grid: Sheet) {
  level = grid.stations[@station].level else fail Misfit.unmeasured(@station)
  can_lose = grid.stations[@station].can_lose
  if can_lose is some(left) and @cut > left { fail Misfit.too_deep(@station, left) }
  quieter = Level.of(level - @cut) else fail Misfit.too_quiet(@station)

  grid.set_level(@station, quieter)
  if can_lose is some(left) { grid.set_can_lose(@station, Level(left - @cut)) }
}

fn Swap.apply(self, edit grid: Sheet) {
  check_can_give(grid, @job, @station, @minutes)
  check_can_give(grid, @other_job, @other_station, @minutes)
  grid.move_minutes(@job, @station, @other_station, @minutes)
  grid.move_minutes(@other_job, @other_station, @station, @minutes)
}

fn check_can_give(grid: Sheet, job: Size, station: Size, minutes: Minutes) {
  if minutes_to_give(grid, job, station) < minutes { fail Misfit.too_few_minutes(job, station) }
}

// Returns the most that a job could hand over at a station, or fails if that's nothing.
pub fn minutes_to_give(grid: Sheet, job: Size, station: Size) -> SwapMinutes {
  if grid.stations[station].is_kept { fail Misfit.kept(station) }
  if grid.jobs[job].minutes_left() != 0 { fail Misfit.unbalanced(job) }
  SwapMinutes.of(grid.jobs[job].minutes[station]) else fail Misfit.too_few_minutes(job, station)
}

// Returns the same change for a sheet that has lost a station, or none if it named that station.
pub fn Change.without_station(self, removed: Size) -> Change? {
  match self {
    :quiet(quieting) =>
      :quiet(Quieting { ..quieting, station: try position_after(quieting.station, removed) })
    :swap(trade) => {
      station = try position_after(trade.station, removed)
      :swap(Swap {
        ..trade,
        station,
        other_station: try position_after(trade.other_station, removed),
      })
    }
  }
}

// Returns the same change for a sheet that has lost a job, or none if it named that job.
pub fn Change.without_job(self, removed: Size) -> Change? {
  :swap(trade) = self else return self
  job = try position_after(trade.job, removed)
  :swap(Swap { ..trade, job, other_job: try position_after(trade.other_job, removed) })
}

fn position_after(position: Size, removed: Size) -> Size? {
  if position == removed { return none }
  if position > removed { position - 1 } else { position }
}

pub fn Change.describe(self, grid: Sheet) -> Text {
  match self {
    :quiet(quieting) => "Quiet {grid.stations[quieting.station].name} by {quieting.cut} dB"
    :swap(trade) => {
      giver = "{grid.jobs[trade.job].name}'s {grid.stations[trade.station].name}"
      taker = "{grid.jobs[trade.other_job].name}'s {grid.stations[trade.other_station].name}"
      "Swap {trade.minutes} min of {giver} for {taker}"
    }
  }
}

pub fn Misfit.describe(self, grid: Sheet) -> Text {
  match self {
    :unmeasured(station) => "{grid.stations[station].name} hasn't been measured"
    :too_quiet(station) => "{grid.stations[station].name} can't go below 0 dB(A)"
    :too_deep(station, left) => "{grid.stations[station].name} has {left} dB left to lose"
    :kept(station) => "{grid.stations[station].name} is kept, so its minutes can't be swapped"
    :unbalanced(job) => "{grid.jobs[job].name}'s minutes don't add up to the shift"
    :too_few_minutes(job, station) =>
      "{grid.jobs[job].name} has too few minutes at {grid.stations[station].name}"
  }
}
